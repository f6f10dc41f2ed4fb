// Made-up forecasts, and a setup whose phrases a test can read back.
import random

// Its phrases read as "kind|band|places|when". A region's name lists its districts, a weekday's
// counts days from Friday 8 January, and a part's gives its hours.
const coded: Str = embed "../test/data/coded.json"

pub data Limits { bulletin: Size, radio: Size, message: Size }

pub data Case {
  districts: Text,  // Each is named by a letter.
  first: Int,       // This counts hours from Friday's midnight.
  size: Int,
  lasting_hours: Int,
  values: List<List<Int?>>,  // Each district has one for each hour, or none if that's missing.
}

pub fn case(seed: u64) -> Case {
  var rng = random.new(seed)
  values = made_up_values(edit rng, 4, 40)
  Case { districts: "ABCD", first: rng.below(24), size: 40, lasting_hours: 3, values }
}

// Districts follow one course, each with its own delay and noise, so that they're often alike.
fn made_up_values(edit rng: random.Rng, districts: Int, hours: Int) -> List<List<Int?>> {
  var course = List<Int>(), values = List<List<Int?>>()
  while course.size < hours + 6 { course.grow_by(1 + rng.below(12), rng.below(41)) }
  for _ in 0..districts {
    delay = rng.below(6)
    var row = List<Int?>()
    for at in 0..hours {
      row.push(if rng.below(30) == 0 { rng.below(41) } else { course[at + delay] })
    }

    if rng.below(5) == 0 {
      for _ in 0..=rng.below(2) {
        start = rng.below(hours)
        for at in start..min(start + 1 + rng.below(9), hours) { row[at] = none }
      }
    }

    values.push(row)
  }

  values
}

pub fn Case.setup(self, limits: Limits, similar_hours: Int) -> Text {
  fields = [
    ("similar_hours", "{similar_hours}"),
    ("bulletin_limit", "{limits.bulletin}"),
    ("radio_limit", "{limits.radio}"),
    ("message_limit", "{limits.message}"),
  ]

  var text: Text = coded
  for (name, value) in fields { text = text.replace("\"${name}\"", value) }
  text
}

pub fn Case.csv(self) -> Text {
  var text = "time,A,B,C,D\n"
  for at in 0..@size {
    hour = @first + at
    cells = @values.map(row => row[at].map(value => "{value}") else "").join(",")
    text.add("2027-01-{(8 + hour / 24).zero_pad(2)}T{(hour % 24).zero_pad(2)}:00,{cells}\n")
  }

  text
}

// Returns the band of each hour of the period, with -1 for a missing one.
pub fn Case.bands(self, district: u8) -> List<Int> {
  @values[district - 'A'].map(value => match value {
    none => -1
    some(0..=10) => 0
    some(11..=20) => 1
    some(21..=30) => 2
    else => 3
  })
}
