import ./samples

// The period has `size` hours, and begins `from` hours into the picture. Six hours of band 2 meet
// the threshold.
fn found(picture: Str, size: Length = 20, from: Int = 0) -> (Int, Int)? {
  threshold = Threshold { band: 2, hours: 6, lasting: 3 }
  extent(samples.readings(picture, from), threshold, size).map(span => (span.start, span.end))
}

test "a stretch needs enough hours in the band or worse" {
  expect found("0 223322 111") == (1, 7)
  expect found("0 22332 111") is none
  expect found("") is none
}

test "a short dip or missing hours don't end a stretch, and don't count" {
  expect found("222 11 222 111") == (0, 8)
  expect found("222 ..... 222 111") == (0, 11)
  expect found("222 11 22 111") is none
  expect found("222 ..... 22 111") is none
}

test "only known, milder hours in a row end a stretch" {
  expect found("222 101 222 111") is none
  expect found("222 11.11 222 111") == (0, 11)
  expect found("222222 11. 111") == (0, 9)
}

test "the end of the readings doesn't end a stretch" {
  expect found(each("222222", "222222 11")) == (0, 20)
  expect found("222222", from: 50_000_000) == (0, 20)
}

test "the extent takes in each stretch that's long enough, and no other" {
  expect found("2 111 222222 111 222222 111 2 111", size: 30) == (4, 19)
}

test "hours outside the period count toward a stretch that reaches into it" {
  expect found("222222 111", from: 5) == (0, 1)
  expect found("111 222222 111", size: 4) == (3, 4)
  expect found("222 11 222 111", size: 2, from: 3) == (0, 2)
}

test "a stretch that's wholly outside the period is ignored" {
  expect found("222222 111", from: 6) is none
  expect found("111 222222", size: 3) is none
}

test "milder hours outside the period help to end a stretch" {
  expect found("222222 111", from: 7) is none
  expect found("222222 111", size: 7) == (0, 6)
}
