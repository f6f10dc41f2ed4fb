// These tests write texts for made-up forecasts, read the words back as a listener would, and check
// them against the numbers. The reading and the checks call nothing of the program's.
import json
import random

// Its phrases read as "kind|band|places|when". A region's name lists its districts, a weekday's
// counts days from Friday 8 January, and a part's gives its hours.
const coded: Str = embed "../test/data/coded.json"
const names = "ABCD"

// The values for each district, with none for a missing hour. Hours count from Friday's midnight.
data Grid { first: Int, values: List<List<Int?>> }

// Districts follow one course, each with its own delay and noise, so that they're often alike.
fn made_up_grid(seed: u64) -> Grid {
  var rng = random.new(seed), course = List<Int>()
  while course.size < 50 { course.grow_by(1 + rng.below(12), rng.below(41)) }
  var values = List<List<Int?>>()
  for _ in names.bytes {
    delay = rng.below(6)
    var row = List<Int?>()
    for at in 0..40 {
      row.push(if rng.below(30) == 0 { rng.below(41) } else { course[at + delay] })
    }

    if rng.below(5) == 0 {
      for _ in 0..=rng.below(2) {
        start = rng.below(40)
        for at in start..min(start + 1 + rng.below(9), 40) { row[at] = none }
      }
    }

    values.push(row)
  }

  Grid { first: rng.below(24), values }
}

fn Grid.csv(self) -> Text {
  var text = "time,A,B,C,D\n"
  for at in 0..40 {
    hour = @first + at
    cells = @values.map(row => row[at].map(value => "{value}") else "").join(",")
    text.add("2027-01-{(8 + hour / 24).zero_pad(2)}T{(hour % 24).zero_pad(2)}:00,{cells}\n")
  }

  text
}

// Returns the bands of these hours, with -1 for a missing one.
fn Grid.bands(self, district: u8, start: Int, end: Int) -> List<Int> {
  @values[district - 'A'][start - @first..end - @first].map(value => match value {
    none => -1
    some(0..=10) => 0
    some(11..=20) => 1
    some(21..=30) => 2
    else => 3
  })
}

fn Grid.all_bands(self, district: u8) -> List<Int> { @bands(district, @first, @first + 40) }

// A sentence that leaves out its places and times has no districts.
data Heard { kind: Text, band: Int, districts: Text = "", start: Int = 0, end: Int = 0 }

fn number(text: Str) -> Int { text.to_int() else panic("that's a number") }

fn hear(sentence: Str) -> Heard {
  fields = sentence.split('|').list()
  heard = Heard { kind: fields[0], band: if fields[1].is_empty() { -1 } else { number(fields[1]) } }
  if fields.size == 2 { return heard }
  hours = fields[3].words().list().flat_map(word => {
    (day, some(range)) = word.cut('@') else panic("a time has its day")
    range.split('-').map(hour => number(day) * 24 + number(hour))
  })

  Heard {
    ..heard,
    districts: fields[2].replace("、", ""),
    start: hours[0],
    end: hours[hours.size - 1],
  }
}

// This skips the opening.
fn hear_all(text: Str) -> List<Heard> {
  text.split(';').list()[1..].map(sentence => hear(sentence))
}

fn Heard.covers(self, district: u8, hour: Int) -> Bool {
  @districts.has(district) and @start <= hour < @end
}

fn check_sentence(grid: Grid, heard: Heard, district: u8) {
  within = grid.bands(district, heard.start, heard.end)
  before = grid.bands(district, grid.first, heard.start)
  onward = grid.bands(district, heard.start, grid.first + 40)
  expect within.max() == heard.band or heard.kind == "gaps"
  if heard.kind == "gaps" { expect within.has(-1) }
  if heard.band >= 0 and heard.kind != "worst_known" { expect not within.has(-1) }
  if heard.kind == "rise" {
    expect (before + within).any(band => 0 <= band < heard.band)
    expect any at in 0..within.size {
      at + 3 <= onward.size and onward[at..at + 3].all(band => band >= heard.band)
    }
  }

  if heard.kind == "fall" {
    expect before.any(band => band > heard.band)
    expect onward[..3].all(band => 0 <= band <= heard.band)
  }
}

// `about` lists the districts that the text is about.
fn check_text(grid: Grid, about: Str, text: Str, limit: Int) {
  expect text.chars.count() <= limit
  expect text.starts_with("{about};")
  said = hear_all(text)
  for heard in said {
    for district in heard.districts.bytes {
      expect about.has(district)
      check_sentence(grid, heard, district)
    }
  }

  every_band = about.bytes.flat_map(district => grid.all_bands(district))
  lead = said[0]
  expect lead.kind.starts_with("worst") and lead.band == every_band.max()
  if lead.districts == "" { expect said[1..].size == Int(every_band.has(-1)) }
  expect every_band.has(-1) == (lead.kind == "worst_known")
  expect every_band.has(-1) == said.any(heard => heard.band == -1)
  for district in about.bytes {
    for at, band in grid.all_bands(district) {
      if band == lead.band and lead.districts != "" {
        expect lead.covers(district, grid.first + at)
      }
    }
  }
}

// Returns the bulletin, and then each district's message.
fn texts(grid: Grid, limit: Size, similar_hours: Size) -> List<Text> {
  tuned = coded
    .replace(`"limit": 1000`, "\"limit\": {limit}")
    .replace(`"similar_hours": 6`, "\"similar_hours\": {similar_hours}")
  style = json.parse(tuned).at("bulletin").json()
  given = setup.parse(
    tuned.replace(`"bulletin":`, "\"radio\": {style}, \"message\": {style}, \"bulletin\":")
  )
  layout = forecast.Layout {
    districts: given.places.districts,
    scale: given.bands,
    missing_marks: [],
    hours: 40,
  }

  predicted = forecast.parse(grid.csv(), layout, none)
  [bulletin(given, predicted)]
    + predicted.districts.map(district => message(given, predicted.period, district))
}

type Limit = Int where 24 <= it <= 600  // "ABCD;worst_known|3;gaps|" takes 24 characters.
type Tolerance = Int where 0 <= it <= 12

test "every sentence is true of the numbers, at any length" (
  seed: u64,
  limit: Limit,
  similar_hours: Tolerance,
) {
  grid = made_up_grid(seed)
  written = texts(grid, limit, similar_hours)
  check_text(grid, names, written[0], limit)
  for at in 0..names.size { check_text(grid, names[at..at + 1], written[at + 1], limit) }
}

test "with room for everything and only exact merges, every hour is told" (seed: u64) {
  grid = made_up_grid(seed)
  said = hear_all(texts(grid, 100_000, 0)[0])
  for district in names.bytes {
    for at, band in grid.all_bands(district) {
      expect said.any(
        heard => heard.covers(district, grid.first + at)
          and heard.kind != "gaps"
          and heard.band >= band
          and (band == -1) == (heard.band == -1)
      )
    }
  }
}
