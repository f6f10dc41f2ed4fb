// Made-up forecasts, and a setup whose phrases a test can read back.
import random
import time

// Its phrases read as "kind|band|places|when". A region's name lists its districts in lower case,
// and a part's gives its hours, such as 21-30.
const coded: Str = embed "../test/data/coded.json"

pub data Limits { bulletin: Size, radio: Size, message: Size }

pub data Case {
  districts: Text,      // Each is named by a letter,
  regions: List<Text>,  // and these list their letters.
  part_starts: List<Int>,
  first: Int,  // This counts hours from the start of 1970.
  size: Int,
  lasting_hours: Int,
  values: List<List<Int?>>,  // Each district has one for each hour, or none if that's missing.
  worst_clean: Int = 0,
}

pub const december_2027 = 21_153 * 24

pub fn case(seed: u64) -> Case {
  var rng = random.new(seed)
  districts = "ABCDEF"[..rng.between(1, 6)]
  size = match rng.below(8) {
    0 => rng.between(1, 6)
    1 => rng.between(120, 200)  // Days begin to need their dates here.
    else => rng.between(7, 60)
  }

  var regions = List<Text>()
  for _ in 0..rng.below(5) {
    letters = rng.sample(districts.bytes, rng.between(1, districts.size))
    regions.push_unique(letters.utf8_lossy())
  }

  day = List.filled_by(24, hour => hour)
  parts = if rng.below(4) == 0 { rng.between(1, 24) } else { rng.between(1, 6) }
  Case {
    districts,
    regions,
    part_starts: rng.sample(day, parts).sorted(),
    first: december_2027 + rng.below(100 * 24),  // These days take in a new year and a leap day.
    size,
    lasting_hours: if rng.below(4) == 0 { rng.between(1, 24) } else { rng.between(1, 5) },
    values: made_up_values(edit rng, districts.size, size),
    worst_clean: rng.below(4),
  }
}

// Districts follow one course, each with its own delay and noise, so that they're often alike.
fn made_up_values(edit rng: random.Rng, districts: Int, hours: Int) -> List<List<Int?>> {
  var course = List<Int>(), values = List<List<Int?>>()
  while course.size < hours + 6 { course.grow_by(1 + rng.below(12), rng.below(41)) }
  for _ in 0..districts {
    delay = rng.below(6)
    var row = List<Int?>()
    for at in 0..hours {
      row.push(if rng.below(30) == 0 { rng.below(41) } else { course[at + delay] })
    }

    if rng.below(5) == 0 {
      for _ in 0..=rng.below(2) {
        start = rng.below(hours)
        for at in start..min(start + 1 + rng.below(9), hours) { row[at] = none }
      }
    }

    values.push(if rng.below(40) == 0 { List.filled(hours, none) } else { row })
  }

  // The whole city may lack some hours, and the first and the last are the likeliest.
  if rng.below(6) == 0 {
    length = rng.between(1, min(hours, 9))
    start = [0, rng.between(0, hours - length), hours - length][rng.below(3)]
    for edit row in values {
      for at in start..start + length { row[at] = none }
    }
  }

  values
}

pub fn Case.setup(self, limits: Limits, similar_hours: Int) -> Text {
  regions = @regions.map(
    letters => "\{\"name\": \"{letters.lower_ascii()}\", \"districts\": {json_names(letters)}}"
  )
  parts = List.filled_by(@part_starts.size, at => {
    start = @part_starts[at]
    end = @part_starts.get(at + 1) else (@part_starts[0] + 24)
    "\{\"name\": \"{start}-{end}\", \"start\": {start}}"
  })

  fields = [
    ("hours", "{@size}"),
    ("lasting_hours", "{@lasting_hours}"),
    ("clean_through", "\"{@worst_clean}\""),
    ("districts", json_names(@districts)),
    ("regions", "[{regions.join(",")}]"),
    ("parts", "[{parts.join(",")}]"),
    ("similar_hours", "{similar_hours}"),
    ("bulletin_limit", "{limits.bulletin}"),
    ("radio_limit", "{limits.radio}"),
    ("message_limit", "{limits.message}"),
  ]

  var text: Text = coded
  for (name, value) in fields { text = text.replace("\"${name}\"", value) }
  text
}

fn json_names(letters: Str) -> Text {
  names = letters.bytes.map(letter => "\"{Char(letter)}\"")
  "[{names.join(",")}]"
}

// `arguments` go on the command line.
pub data Grid { csv: Text, arguments: Text }

// Returns one of the many files that give this forecast. Its rows and columns are in any order,
// and those with no values may be absent. With --from, it has severe rows outside the period.
pub fn Case.grid(self, seed: u64) -> Grid {
  var rng = random.new(seed), columns = List<Int>(), rows = List<Text>()
  has_from = rng.chance(0.5)
  for column, values in @values {
    if values.any(value => value is not none) or rng.chance(0.5) { columns.push(column) }
  }

  rng.shuffle(edit columns)
  margin = if has_from { rng.below(4) } else { 0 }
  for at in -margin..@size + margin {
    values = columns.map(column => if 0 <= at < @size { @values[column][at] } else { 99 })
    sets_period = at == 0 and not has_from
    if values.all(value => value is none) and not sets_period and rng.chance(0.5) { continue }
    var row = @time(at)
    for value in values { row.add(",{cell(edit rng, value)}") }
    rows.push("{row}\n")
  }

  rng.shuffle(edit rows)
  heading = "time" + columns.map(column => ",{Char(@districts[column])}").join("")
  Grid {
    csv: "{heading}\n{rows.join("")}",
    arguments: if has_from { "--from {@time(0)}" } else { "" },
  }
}

fn cell(edit rng: random.Rng, value: Int?) -> Text {
  number = value else return ["", " ", "NA", "-999", "-999.0", "0.50"][rng.below(6)]
  ["{number}", "{number}.0", " {number} ", "\"{number}\""][rng.below(4)]
}

fn Case.time(self, at: Int) -> Text {
  hour = @first + at
  "{time.Date.from_day_number(hour / 24)}T{(hour % 24).zero_pad(2)}:00"
}

// Returns the band of each hour of the period, with -1 for a missing one.
pub fn Case.bands(self, district: u8) -> List<Int> {
  @values[district - 'A'].map(value => match value {
    none => -1
    some(0..=10) => 0
    some(11..=20) => 1
    some(21..=30) => 2
    else => 3
  })
}

pub fn Case.starts_part(self, at: Int) -> Bool { @part_starts.has((@first + at) % 24) }
