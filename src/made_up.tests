// Made-up forecasts, and a setup whose phrases a test can read back.
import random
import time

// Its phrases read as "kind|band|places|when". A region's name lists its districts in lower case,
// and a part's gives its hours, such as 21-30.
const coded: Str = embed "../test/data/coded.json"

pub data Limits { bulletin: Size, radio: Size, message: Size }

// An alert is named by its position.
pub data Alert { band: Int, hours: Int }

// Each district's values for the hours just before the period, and just after it.
pub data Outside { earlier: List<List<Int?>>, later: List<List<Int?>> }

pub data Case {
  districts: Text,      // Each is named by a letter,
  regions: List<Text>,  // and these list their letters.
  part_starts: List<Int>,
  first: Int,  // This counts hours from the start of 1970.
  size: Int,
  lasting_hours: Int,
  values: List<List<Int?>>,  // Each district has one for each hour, or none if that's missing.
  similar_hours: Int = 6,
  worst_clean: Int = 0,
  alerts: List<Alert> = [],
  outside: Outside? = none,
}

pub const december_2027 = 21_153 * 24

pub fn case(seed: u64) -> Case {
  var rng = random.new(seed)
  districts = "ABCDEF"[..rng.between(1, 6)]
  size = match rng.below(8) {
    0 => rng.between(1, 6)
    1 => rng.between(120, 200)  // Days begin to need their dates here.
    else => rng.between(7, 60)
  }

  var regions = List<Text>()
  for _ in 0..rng.below(5) {
    letters = rng.sample(districts.bytes, rng.between(1, districts.size))
    regions.push_unique(letters.utf8_lossy())
  }

  day = List.filled_by(24, hour => hour)
  parts = if rng.below(4) == 0 { rng.between(1, 24) } else { rng.between(1, 6) }
  Case {
    districts,
    regions,
    part_starts: rng.sample(day, parts).sorted(),
    first: december_2027 + rng.below(100 * 24),  // These days take in a new year and a leap day.
    size,
    lasting_hours: if rng.below(4) == 0 { rng.between(1, 24) } else { rng.between(1, 5) },
    values: made_up_values(edit rng, districts.size, size),
    worst_clean: rng.below(4),
  }
}

// Returns a case that has alerts, and may have rows on each side of its period.
pub fn case_with_alerts(seed: u64) -> Case {
  var rng = random.new(seed)
  plain = case(u64(rng.below(1 << 40)))
  worst_clean = rng.below(3)

  // In this order each can be raised, though a later one may have a milder band, or fewer hours.
  hours_per_band = rng.between(1, 20)
  alerts = Set.of(any_alerts(edit rng, worst_clean, most_hours: 20))
    .keys()
    .sorted_by(alert => alert.band * hours_per_band + alert.hours)

  start = rng.below(2) * rng.below(30)
  end = start + plain.size
  all = made_up_values(edit rng, plain.districts.size, end + rng.below(2) * rng.below(30))
  Case { ..plain.with_values(all, start), worst_clean, alerts }
}

// Returns a case with alerts, and with smog far out on each side of its period. On each side, each
// district has a gap of about 48 hours, which may reach into the period.
pub fn case_with_long_gaps(seed: u64) -> Case {
  var rng = random.new(seed)
  plain = case_with_alerts(u64(rng.below(1 << 40)))
  margin = 80
  end = margin + plain.size
  var all = made_up_values(edit rng, plain.districts.size, end + margin)
  for edit row in all {
    for at in 0..margin / 2 {
      row[at] = 35
      row[row.size - 1 - at] = 35
    }

    (before, after) = (margin - rng.between(-2, 4), end + rng.between(-2, 4))
    for at in before - rng.between(46, 50)..before { row[at] = none }
    for at in after..after + rng.between(46, 50) { row[at] = none }
  }

  plain.with_values(all, start: margin)
}

// The period begins `start` hours into each district's values.
fn Case.with_values(self, all: [List<Int?>], start: Int) -> Case {
  end = start + @size
  outside = Outside {
    earlier: all.map(row => copy row[..start]),
    later: all.map(row => copy row[end..]),
  }

  Case { ..self, values: all.map(row => copy row[start..end]), outside }
}

// Returns up to four alerts, in any order.
pub fn any_alerts(edit rng: random.Rng, worst_clean: Int, most_hours: Int) -> List<Alert> {
  List.filled_by(rng.between(1, 4), _ => Alert {
    band: rng.between(worst_clean + 1, 3),
    hours: rng.between(1, most_hours),
  })
}

// Returns a case with the least smog that meets the alert. If that raises a higher one, so does any
// that meets it.
pub fn least_smog(alerts: [Alert], name: Int) -> Case {
  Alert { band, hours } = alerts[name]
  Case {
    districts: "A",
    regions: [],
    part_starts: [0],
    first: december_2027,
    size: hours,
    lasting_hours: 3,
    values: [List.filled(hours, some(10 * band + 5))],
    alerts,
    outside: Outside { earlier: [[]], later: [[]] },
  }
}

// Districts follow one course, each with its own delay and noise, so that they're often alike.
fn made_up_values(edit rng: random.Rng, districts: Int, hours: Int) -> List<List<Int?>> {
  var course = List<Int>(), values = List<List<Int?>>()
  while course.size < hours + 6 { course.grow_by(1 + rng.below(12), rng.below(41)) }
  for _ in 0..districts {
    delay = rng.below(6)
    var row = List<Int?>()
    for at in 0..hours {
      row.push(if rng.below(30) == 0 { rng.below(41) } else { course[at + delay] })
    }

    if rng.below(5) == 0 {
      for _ in 0..=rng.below(2) {
        start = rng.below(hours)
        for at in start..min(start + 1 + rng.below(9), hours) { row[at] = none }
      }
    }

    values.push(if rng.below(40) == 0 { List.filled(hours, none) } else { row })
  }

  // The whole city may lack some hours, and the first and the last are the likeliest.
  if rng.below(6) == 0 {
    length = rng.between(1, min(hours, 9))
    start = [0, rng.between(0, hours - length), hours - length][rng.below(3)]
    for edit row in values {
      for at in start..start + length { row[at] = none }
    }
  }

  values
}

pub fn Case.setup(self, limits: Limits) -> Text {
  regions = @regions.map(
    letters => "\{\"name\": \"{letters.lower_ascii()}\", \"districts\": {json_names(letters)}}"
  )
  parts = List.filled_by(@part_starts.size, at => {
    start = @part_starts[at]
    end = @part_starts.get(at + 1) else (@part_starts[0] + 24)
    "\{\"name\": \"{start}-{end}\", \"start\": {start}}"
  })

  var alerts = List<Text>(), advice = List<Text>()
  for name, alert in @alerts {
    alerts.push("\{\"name\": \"{name}\", \"band\": \"{alert.band}\", \"hours\": {alert.hours}}")
    advice.push("\"{name}\": [\"full_advice|{name}\", \"advice|{name}\"]")
  }

  fields = [
    ("alerts", "[{alerts.join(",")}]"),
    ("advice", "\{{advice.join(",")}}"),
    ("hours", "{@size}"),
    ("lasting_hours", "{@lasting_hours}"),
    ("clean_through", "\"{@worst_clean}\""),
    ("districts", json_names(@districts)),
    ("regions", "[{regions.join(",")}]"),
    ("parts", "[{parts.join(",")}]"),
    ("similar_hours", "{@similar_hours}"),
    ("bulletin_limit", "{limits.bulletin}"),
    ("radio_limit", "{limits.radio}"),
    ("message_limit", "{limits.message}"),
  ]

  var text: Text = coded
  for (name, value) in fields { text = text.replace("\"${name}\"", value) }
  text
}

fn json_names(letters: Str) -> Text {
  names = letters.bytes.map(letter => "\"{Char(letter)}\"")
  "[{names.join(",")}]"
}

// `arguments` go on the command line.
pub data Grid { csv: Text, arguments: Text }

// Returns one of the many files that give this forecast. Its rows and columns are in any order,
// and those with no values may be absent. With --from, it has severe rows outside the period,
// unless the case says what's there.
pub fn Case.grid(self, seed: u64) -> Grid {
  var rng = random.new(seed), columns = List<Int>(), rows = List<Text>()
  outside = @outside else @severe_margins(rng.below(2) * rng.below(4))
  all = @with_margins(outside)
  has_from = all[0].size > @size or rng.chance(0.25)
  for column, values in all {
    if values.any(value => value is not none) or rng.chance(0.5) { columns.push(column) }
  }

  // A file is refused if it has rows, and all of them come before the period.
  before = outside.earlier[0].size
  could_be_stale = before > 0 and all.all(values => values[before..].all(value => value is none))

  rng.shuffle(edit columns)
  for row_number in 0..all[0].size {
    at = row_number - before
    values = columns.map(column => all[column][row_number])
    sets_period = at == 0 and (not has_from or could_be_stale)
    if values.all(value => value is none) and not sets_period and rng.chance(0.5) { continue }
    var row = @time(at)
    for value in values { row.add(",{cell(edit rng, value)}") }
    rows.push("{row}\n")
  }

  rng.shuffle(edit rows)
  heading = "time" + columns.map(column => ",{Char(@districts[column])}").join("")
  Grid {
    csv: "{heading}\n{rows.join("")}",
    arguments: if has_from { "--from {@time(0)}" } else { "" },
  }
}

fn Case.severe_margins(self, hours: Int) -> Outside {
  margin = List.filled(@districts.size, List.filled(hours, some(99)))
  Outside { earlier: margin, later: margin }
}

fn Case.with_margins(self, outside: Outside) -> List<List<Int?>> {
  List.filled_by(@values.size, at => outside.earlier[at] + @values[at] + outside.later[at])
}

fn cell(edit rng: random.Rng, value: Int?) -> Text {
  number = value else return ["", " ", "NA", "-999", "-999.0", "0.50"][rng.below(6)]
  ["{number}", "{number}.0", " {number} ", "\"{number}\""][rng.below(4)]
}

fn Case.time(self, at: Int) -> Text {
  hour = @first + at
  "{time.Date.from_day_number(hour / 24)}T{(hour % 24).zero_pad(2)}:00"
}

// Returns the band of each hour of the period, with -1 for a missing one.
pub fn Case.bands(self, district: u8) -> List<Int> { bands_of(@values[district - 'A']) }

pub fn bands_of(values: [Int?]) -> List<Int> {
  values.map(value => match value {
    none => -1
    some(0..=10) => 0
    some(11..=20) => 1
    some(21..=30) => 2
    else => 3
  })
}

pub fn Case.starts_part(self, at: Int) -> Bool { @part_starts.has((@first + at) % 24) }
