import ./samples { levels, part_starts }

fn episodes_of(picture: Str) -> List<Episode> {
  hours = levels(picture)
  episodes(hours, spells.find(hours, part_starts(picture), 3), 3)
}

fn story_of(picture: Str) -> Text {
  episodes_of(picture).map(episode => "{episode.trend.name} {episode.band}").join(", ")
}

test "a change that lasts is a rise or a fall" {
  expect story_of("000 222 000") == "steady 0, rise 2, fall 0"
  expect story_of("000 002 220 000") == "steady 0, rise 2, fall 0"
}

test "a spike is told, but is neither a rise nor followed by a fall" {
  expect story_of("000 022 000") == "steady 0, at_times 2, steady 0"
  expect story_of("111 212 121 111") == "steady 1, at_times 2, steady 1"
}

test "a fall after a spike is measured from the air that lasted" {
  expect story_of("222 232 111") == "steady 2, at_times 3, fall 1"
  expect story_of("000 030 111") == "steady 0, at_times 3, steady 1"
}

test "a short step counts if the air goes on the same way" {
  expect story_of("000 001 222 11 000") == "steady 0, rise 1, rise 2, fall 1, fall 0"
  expect episodes_of("000 001 222 11 000").map(each => each.shape)
    == [:trough, :step, :peak, :step, :trough]
}

test "a change that's cut short by a gap or by the end isn't known to last" {
  expect story_of("222 00") == "steady 2, steady 0"
  expect story_of("222 00. ...") == "steady 2, steady 0"
  expect story_of("000 22") == "steady 0, steady 2"
}

test "there's no rise or fall across missing hours" {
  expect story_of("222 ... 000 ... 222") == "steady 2, steady 0, steady 2"
  expect story_of("333 . 11 000") == "steady 3, steady 1, steady 0"
}

test "recovering from a short dip isn't a rise" {
  expect story_of("333 0 222") == "steady 3, steady 0, steady 2"
  expect story_of("555 0 2 444") == "steady 5, steady 0, steady 2, steady 4"
}

test "a spike after a worse one is still just a spike" {
  expect story_of("000000 005000 0400 00000000") == "steady 0, at_times 5, at_times 4, steady 0"
}

test "spikes on top of lasting smog don't hide its end" {
  expect story_of("000000 444445 4445 000000") == "steady 0, at_times 5, fall 0"
}
