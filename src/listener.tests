// Reads a made-up case's texts back as a listener would, and checks them against the numbers. It
// calls nothing of the program's.
import ./made_up { Case }

// `start` and `end` count hours from the start of the period. A sentence that leaves out its places
// and times has no districts.
pub data Heard { kind: Text, band: Int, districts: Text = "", start: Int = 0, end: Int = 0 }

pub fn Heard.covers(self, district: u8, hour: Int) -> Bool {
  @districts.has(district) and @start <= hour < @end
}

fn number(text: Str) -> Int { text.to_int() else panic("that's a number") }

fn hear(case: Case, sentence: Str) -> Heard {
  fields = sentence.split('|').list()
  heard = Heard { kind: fields[0], band: if fields[1].is_empty() { -1 } else { number(fields[1]) } }
  if fields.size == 2 { return heard }
  hours = fields[3].words().list().flat_map(word => {
    (day, some(range)) = word.cut('@') else panic("a time has its day")
    range.split('-').map(hour => number(day) * 24 + number(hour) - case.first)
  })

  Heard {
    ..heard,
    districts: fields[2].replace("、", ""),
    start: hours[0],
    end: hours[hours.size - 1],
  }
}

// This skips the opening.
pub fn hear_all(case: Case, text: Str) -> List<Heard> {
  text.split(';').list()[1..].map(sentence => hear(case, sentence))
}

fn check_sentence(case: Case, heard: Heard, district: u8) {
  bands = case.bands(district)
  lasting = case.lasting_hours
  within = bands[heard.start..heard.end]
  onward = bands[heard.start..]
  expect within.max() == heard.band or heard.kind == "gaps"
  if heard.kind == "gaps" { expect within.has(-1) }
  if heard.band >= 0 and heard.kind != "worst_known" { expect not within.has(-1) }
  if heard.kind == "rise" {
    expect bands[..heard.end].any(band => 0 <= band < heard.band)
    expect any at in 0..within.size {
      at + lasting <= onward.size and onward[at..at + lasting].all(band => band >= heard.band)
    }
  }

  if heard.kind == "fall" {
    expect bands[..heard.start].any(band => band > heard.band)
    expect onward[..lasting].all(band => 0 <= band <= heard.band)
  }
}

// `about` lists the districts that the text is about.
pub fn check_text(case: Case, product: Str, about: Str, text: Str, limit: Int) {
  expect text.chars.count() <= limit
  expect text.starts_with("{product}|{about};")
  said = hear_all(case, text)
  for heard in said {
    for district in heard.districts.bytes {
      expect about.has(district)
      check_sentence(case, heard, district)
    }
  }

  every_band = about.bytes.flat_map(district => case.bands(district))
  lead = said[0]
  expect lead.kind.starts_with("worst") and lead.band == every_band.max()
  if lead.districts == "" { expect said[1..].size == Int(every_band.has(-1)) }
  expect every_band.has(-1) == (lead.kind == "worst_known")
  expect every_band.has(-1) == said.any(heard => heard.band == -1)
  for district in about.bytes {
    for at, band in case.bands(district) {
      if band == lead.band and lead.districts != "" { expect lead.covers(district, at) }
    }
  }
}
