import ./samples { levels, part_starts }

fn spells_of(picture: Str) -> Text {
  find(levels(picture), part_starts(picture), 3)
    .map(spell => {
      band = spell.band.map(each => "{each}") else "missing"
      "{spell.span.start}-{spell.span.end}:{band}"
    })
    .join(" ")
}

test "a part of the day goes by its worst hour, and like parts are joined" {
  expect spells_of("000 020 222 111") == "0-3:0 3-9:2 9-12:1"
}

test "missing hours are cut out exactly" {
  expect spells_of("00. ..1 0.0") == "0-2:0 2-5:missing 5-6:1 6-7:0 7-8:missing 8-9:0"
}

test "a short dip doesn't interrupt a spell, but a lasting one does" {
  expect spells_of("222 00 222") == "0-8:2"
  expect spells_of("222 000 222") == "0-3:2 3-6:0 6-9:2"
}

test "a short dip may pass through several bands" {
  expect spells_of("222 1 0 222") == "0-8:2"
  expect spells_of("222 1 00 222") == "0-3:2 3-4:1 4-6:0 6-9:2"
  expect spells_of("222 0 3 222") == "0-3:2 3-4:0 4-5:3 5-8:2"
  expect spells_of("222 . 0 222") == "0-3:2 3-4:missing 4-5:0 5-8:2"
}

test "a short spike or gap is never smoothed away" {
  expect spells_of("000 2 000") == "0-3:0 3-4:2 4-7:0"
  expect spells_of("222 . 222") == "0-3:2 3-4:missing 4-7:2"
}

test "a band is fair only if it's reached, not passed, and no hour is missing" {
  span = Span { start: 0, end: 3 }
  expect is_fair(levels("010"), span, 1) and is_fair(levels("..."), span, none)
  expect not is_fair(levels(each("000", "012", "1.1", "11")), span, 1)
  expect not is_fair(levels(".0."), span, none)
}
