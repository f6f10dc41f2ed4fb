test "an hour is read in each of its forms" {
  text = each("2027-01-08T06:00", "2027-01-08 06:00", "2027-01-08T06:00:00")
  expect Hour.read(text)?.text() == "2027-01-08T06:00"
}

test "only a whole hour on the local clock is read" {
  text = each(
    "",
    "2027-01-08",
    "2027-01-08T06:30",
    "2027-01-08T24:00",
    "2027-02-29T06:00",
    "2027-01-08T06:00Z",
    "2027-01-08T06:00:00+08:00",
    "9999-12-31T23:00",
    "2027-01-0八T06:00",
  )
  expect Hour.read(text) is none
}

test "hours carry into the next day, even before 1970" {
  expect Hour.read("2027-12-31T23:00")?.plus(1) == Hour.read("2028-01-01T00:00")
  expect Hour.read("1969-12-31T23:00")?.text() == "1969-12-31T23:00"
}

test "a period has its first hour, and not the one after its last" {
  period = Period { first: Hour { number: 100 }, size: 2 }
  expect [99, 100, 101, 102].map(number => period.position(Hour { number })) == [none, 0, 1, none]
}

test "spans that only touch don't overlap" {
  early = Span { start: 0, end: 3 }
  expect early.overlap(Span { start: 3, end: 5 }) is none
  expect early.overlap(Span { start: 2, end: 5 }) == Span { start: 2, end: 3 }
  expect early.hull(Span { start: 4, end: 5 }) == Span { start: 0, end: 5 }
}
