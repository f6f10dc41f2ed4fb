import ./samples

const yellow = Threshold { band: 2, hours: 3, lasting: 2 }
const orange = Threshold { band: 2, hours: 6, lasting: 2 }
const red = Threshold { band: 3, hours: 3, lasting: 2 }

// Lists each alert's rank, districts and hours.
fn listed(pictures: [Str], thresholds: [Threshold] = [yellow, orange, red]) -> List<Text> {
  districts = samples.districts(pictures)
  raise(districts, thresholds, samples.part_starts(pictures[0])).map(alert => {
    names = alert.districts.map(at => districts[at].name).join("")
    "{alert.rank} {names} {alert.span.start}-{alert.span.end}"
  })
}

test "a district has just its highest alert, and the highest comes first" {
  expect listed(["222 000 000", "333 000 000", "222 222 000", "220 000 000", "000 222 000"])
    == ["2 B 0-3", "1 C 0-6", "0 AE 0-6"]
}

test "an alert's times take in the stretches that meet lower ones" {
  expect listed(["222 333 222 000"]) == ["2 A 0-9"]
  expect listed(["333 000 222 000 220 000"]) == ["2 A 0-9"]
}

test "an alert's times are widened to whole parts of the day, even over missing hours" {
  expect listed(["000 0.2 220 000"]) == ["0 A 3-9"]
}

test "an alert's times stop at the period's edges, even inside a part of the day" {
  [alert] = raise(samples.districts(["02220 0"]), [yellow], [false; 6]) else panic("there's one")
  expect alert.span == Span { start: 0, end: 6 }
}

test "alerts rank by their order, and not by their bands" {
  expect listed(["333 000"], [red, yellow]) == ["1 A 0-3"]
}
