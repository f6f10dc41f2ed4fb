import random
import ./alert_hours { Reading }
import ./period { Span }
import ./samples

// Lists the lead, the notice and then the details in order of rank.
fn planned(pictures: [Str], worst_clean: Band = 0) -> List<Text> {
  districts = samples.districts(pictures)
  timing = Timing { lasting_hours: 3, similar_hours: 0 }
  Plan { lead, notice, details } =
    plan(districts, samples.part_starts(pictures[0]), timing, worst_clean)
  ([lead, notice].filter_map(each => each) + details).map(statement => {
    names = statement.districts.map(at => districts[at].name).sorted().join("")
    "{statement.finding} {names} {statement.span.start}-{statement.span.end}"
  })
}

test "the worst band leads, and isn't said again" {
  expect planned(["000 333", "000 333"]) == ["worst(3) AB 3-6", "air(steady, 0) AB 0-3"]
}

test "one bad hour in one district is still the lead" {
  expect planned(["222 222", "000 040"])[0] == "worst_at_times(4) B 3-6"
}

test "the worst band is at times if it's away for as long as a change takes to last" {
  expect planned(["333300 333333"])[0] == "worst(3) A 0-12"
  expect planned(["333000 333333"])[0] == "worst_at_times(3) A 0-12"
  expect planned(["333333 333333", "333000 000003"])[0] == "worst_at_times(3) AB 0-12"
}

test "the lead covers every district and hour in the worst band" {
  expect planned(["333 000 000", "000 000 333", "111 111 111"])[0] == "worst_at_times(3) AB 0-9"
}

test "missing hours qualify the lead, and get a notice" {
  expect planned(["000 0.0"])[..2] == ["worst_known(0) A 0-6", "missing A 4-5"]
  expect planned(["... ...", "... ..."]) == ["missing AB 0-6"]
  expect planned([".00 000", "000 00.", "111 111"]) == [
    "worst_known(1) C 0-6",
    "gaps AB 0-6",
    "air(steady, 0) B 0-5",
    "air(steady, 0) A 1-6",
    "missing A 0-1",
    "missing B 5-6",
  ]
}

test "other districts' worst air comes next, the worst first, however few it reaches" {
  expect planned(["111", "111", "222", "333"])
    == ["worst(3) D 0-3", "air(steady, 2) C 0-3", "air(steady, 1) AB 0-3"]
}

test "a district's worst air, if it's clean, comes after smog and ahead of the rest" {
  expect planned(["444 000 222", "111 111 111", "000 000 000", "000 000 000"], worst_clean: 1) == [
    "worst(4) A 0-3",
    "air(rise, 2) A 6-9",
    "air(steady, 1) B 0-9",
    "air(steady, 0) CD 0-9",
    "air(fall, 0) A 3-6",
  ]
}

test "a second peak outranks relief, which outranks the steps on the way" {
  expect planned(["000 111 444 000 333"]) == [
    "worst(4) A 6-9",
    "air(rise, 3) A 12-15",
    "air(fall, 0) A 9-12",
    "air(rise, 1) A 3-6",
    "air(steady, 0) A 0-3",
  ]
}

test "a return outranks its fall, unless it's clean" {
  pictures = ["444 000 000 333", "444 000 000 444"]
  expect planned(pictures)[1..3] == ["air(rise, 3) A 9-12", "air(fall, 0) AB 3-9"]
  expect planned(pictures, worst_clean: 3)[1..3] == ["air(fall, 0) AB 3-9", "air(rise, 3) A 9-12"]
}

test "a return may be a spike, or come after missing hours" {
  expect planned(["444 000 030", "444 000 ..."])[2..4]
    == ["air(at_times, 3) A 6-9", "air(fall, 0) AB 3-6"]
  expect planned(["444 000 .22", "444 000 .00"])[2..4]
    == ["air(steady, 2) A 7-9", "air(fall, 0) AB 3-6"]
}

test "relief outranks closer times for the lead, then for the notice, and then the rest" {
  expect planned([".444 000 444 333 222."]) == [
    "worst_known(4) A 1-10",
    "gaps A 0-17",
    "air(fall, 2) A 13-16",
    "air(fall, 0) A 4-7",
    "air(steady, 4) A 1-4",
    "air(rise, 4) A 7-10",
    "missing A 0-1",
    "missing A 16-17",
    "air(fall, 3) A 10-13",
  ]
}

test "a merged detail ranks as a district's worst air if it's that for any of its districts" {
  expect planned(["444 444 444", "000 222 000", "000 222 333"]) == [
    "worst(4) A 0-9",
    "air(rise, 3) C 6-9",
    "air(rise, 2) BC 3-6",
    "air(fall, 0) B 6-9",
    "air(steady, 0) BC 0-3",
  ]
}

// Returns twelve districts with four hours each.
fn made_up_districts(edit rng: random.Rng) -> List<District> {
  var districts = List<District>()
  for at in 0..12 {
    top = rng.below(6)  // This keeps most districts out of the lead.
    known = List.filled_by(4, hour => Reading { hour, band: rng.below(top + 1) })
    districts.push(District("{at}", known, period_size: 4))
  }

  districts
}

test "a district's worst air outranks all of its milder air" (seed: u64) {
  var rng = random.new(seed)
  districts = made_up_districts(edit rng)
  made = plan(
    districts,
    [true; 4],
    Timing { lasting_hours: 1, similar_hours: rng.below(3) },
    rng.below(6),
  )
  var mentioned = Set.of(made.lead?.districts else [])
  for detail in made.details {
    for at in detail.districts {
      worst = districts[at].levels.filter_map(level => level).max()
      if mentioned.add(at) { expect detail.finding.band() == worst }
    }
  }
}

test "smog comes first: districts' worst air, and then other peaks, each by band, reach and time" (
  seed: u64,
) {
  var rng = random.new(seed)
  districts = made_up_districts(edit rng)
  worst_clean = rng.below(4)

  // With this timing, each detail has just the hours of a run of one band.
  made = plan(districts, [true; 4], Timing { lasting_hours: 1, similar_hours: 0 }, worst_clean)
  keys = made.details.map(detail => {
    band = detail.finding.band() else panic("no hour is missing")
    Span { start, end } = detail.span
    own = detail.districts.map(at => districts[at].levels.filter_map(level => level))
    is_peak = own.any(bands => bands[max(start - 1, 0)..min(end + 1, 4)].max() == band)
    if not is_peak or band <= worst_clean or band == made.lead?.finding.band() {
      return (2, 0, 0, 0)
    }

    (if own.any(bands => bands.max() == band) { 0 } else { 1 }, -band, -own.size, start)
  })

  expect keys.is_sorted()
}
