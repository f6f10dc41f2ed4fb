// Reads a made-up case's texts back as a listener would, and checks them against the numbers. It
// calls nothing of the program's.
import time
import ./alert_model
import ./made_up { Case }

// `start` and `end` count hours from the start of the period. A short wording has no times, and
// may have no districts. For an alert or its advice, `band` is the alert's name.
pub data Heard { kind: Text, band: Int, districts: Text = "", start: Int = 0, end: Int = 0 }

pub fn Heard.covers(self, district: u8, hour: Int) -> Bool {
  @districts.has(district) and @start <= hour < @end
}

pub fn Heard.is_short(self) -> Bool { @end == 0 }

// This is a detail that gives a band.
pub fn Heard.is_on_air(self) -> Bool { @kind is "rise" | "fall" | "steady" | "at_times" }

pub fn hear_all(case: Case, text: Str) -> List<Heard> {
  text.split(';').map(sentence => hear(case, sentence))
}

fn hear(case: Case, sentence: Str) -> Heard {
  fields = sentence.split('|').list()
  var heard = Heard {
    kind: fields[0],
    band: if fields[1].is_empty() { -1 } else { number(fields[1]) },
  }

  if fields.get(2) is some(places) { heard.districts = hear_places(case, places) }
  when = fields.get(3) else return heard
  is_frame = heard.kind is "bulletin" | "radio" | "message" | "end"
  expect when.has('/') == (is_frame or needs_dates(case))
  (start, end) = hear_span(case, when)
  expect 0 <= start < end <= case.size
  Heard { ..heard, start, end }
}

fn number(text: Str) -> Int { text.to_int() else panic("that's a number") }

// Returns the districts' letters, in order and once each.
pub fn hear_places(case: Case, places: Str) -> Text {
  names = places.replace("和", "、").split_text("、").map(name => "{name}")
  expect Set.of(names).size == names.size
  for name in names {
    is_district = name.size == 1 and case.districts.contains(name)
    expect is_district or case.regions.any(region => region.lower_ascii() == name)
  }

  letters = names.join("").upper_ascii()
  case.districts.bytes.filter(district => letters.has(district)).utf8_lossy()
}

fn hear_span(case: Case, when: Str) -> (Int, Int) {
  ends = when.words().map(word => {
    [link, day, range] = word.split('@').list() else panic("a time has three fields")
    midnight = hear_day(case, day) * 24 - case.first
    (link, range.split('-').map(hour => midnight + number(hour)))
  })

  match ends {
    [("in", [start, end])] => (start, end)
    [("from", [start, ..]), ("through", [_, end]) | ("until", [end])] => (start, end)
    else => panic("that's a span")
  }
}

// The days that the period could mention, counted from 1970. Its first hours may belong to the
// night before, and its end may be given as the next midnight.
fn days_of(case: Case) -> List<Int> {
  first = (case.first - case.part_starts[0]) / 24
  List.filled_by((case.first + case.size) / 24 - first + 1, at => first + at)
}

fn needs_dates(case: Case) -> Bool { days_of(case).size > 7 }

// A day's name has to fit just one of those days.
fn hear_day(case: Case, name: Str) -> Int {
  fitting = days_of(case).filter(day => {
    weekday = ["Thu", "Fri", "Sat", "Sun", "Mon", "Tue", "Wed"][day % 7]
    date = time.Date.from_day_number(day)
    name == weekday or name == "{weekday}/{date.day}/{date.month}"
  })

  expect fitting.size == 1
  fitting[0]
}

fn check_sentence(case: Case, heard: Heard, district: u8) {
  bands = case.bands(district)
  lasting = case.lasting_hours
  within = bands[heard.start..heard.end]
  onward = bands[heard.start..]
  expect within.max() == heard.band or heard.kind == "gaps"
  if heard.kind == "gaps" { expect within.has(-1) }
  if heard.band >= 0 and heard.kind != "worst_known" { expect not within.has(-1) }
  if 0 <= heard.band <= case.worst_clean { expect not within.has(-1) }
  if heard.kind == "rise" {
    expect bands[..heard.end].any(band => 0 <= band < heard.band)
    expect any at in 0..within.size {
      at + lasting <= onward.size and onward[at..at + lasting].all(band => band >= heard.band)
    }
  }

  if heard.kind == "fall" {
    expect bands[..heard.start].any(band => band > heard.band)
    expect onward[..lasting].all(band => 0 <= band <= heard.band)
  }
}

// Checks the trend of a detail that wasn't merged against the runs of hours that last.
pub fn check_trend(case: Case, heard: Heard, district: u8) {
  bands = case.bands(district)
  Heard { kind, band, start, end, .. } = heard
  runs = lasting_runs(bands, start, case.lasting_hours)
  earlier = runs.filter(run => run.start < start)
  lasts = runs.any(run => start <= run.start < end and run.best >= band)
  fills = bands[start..end].all(each => each == band)
  if kind != "fall" { expect (kind != "at_times") == (lasts or fills) }
  if kind == "fall" { expect earlier.any(run => run.best > band) }
  if kind == "rise" and earlier.last_where(run => run.best >= band) is some(as_bad) {
    expect earlier.any(run => run.start > as_bad.start and run.worst < band)
  }

  was_worse = runs.any(run => run.start == start - case.lasting_hours and run.best > band)
  stays_down = runs.any(run => run.start == start and run.worst <= band)
  if was_worse and stays_down { expect kind == "fall" }
}

// If what's said has a fall in the district, it also has each later peak there that isn't clean.
// `story` is the district's own message, with room for all of its spells.
pub fn check_returns(case: Case, said: [Heard], district: u8, story: [Heard]) {
  own = said.filter(heard => heard.districts.has(district))
  peaks = story.filter(spell => spell.band > case.worst_clean and is_peak(spell, story))
  for fall in own.filter(heard => heard.kind == "fall") {
    for peak in peaks.filter(peak => peak.start >= fall.end) {
      expect own.any(heard => heard.tells_of(peak))
    }

    // Whatever counts as a peak, the listener is warned of the worst hour that's still to come.
    if case.bands(district)[fall.end..].max() is some(worst) and worst > case.worst_clean {
      expect own.any(heard => heard.band >= worst and heard.end >= fall.end)
    }
  }
}

// If what's said has a detail on clean air, it also has each peak in the district that isn't clean.
// The lead tells of those that are in its band.
pub fn check_peaks(case: Case, said: [Heard], district: u8, story: [Heard]) {
  if not said.any(heard => heard.is_on_air() and heard.band <= case.worst_clean) { return }
  for peak in story.filter(spell => spell.band > case.worst_clean and is_peak(spell, story)) {
    expect said.any(heard => heard.districts.has(district) and heard.tells_of(peak))
  }
}

fn Heard.tells_of(self, spell: Heard) -> Bool {
  @band == spell.band and @start < spell.end and spell.start < @end
}

// Returns the spells in a district's own message, which has room for all of them. The lead stands
// for one if no detail has its band.
pub fn spells_in(case: Case, message: Str) -> List<Heard> {
  said = hear_all(case, message).filter(heard => heard.band >= 0)
  said.filter(heard => heard.is_on_air() or said.count(other => other.band == heard.band) == 1)
}

// A detail on bad air tells of one of the district's spells, and stops short of each clean spell
// that comes after that one.
pub fn check_stops(case: Case, said: [Heard], district: u8, spells: [Heard]) {
  clean = spells.filter(spell => spell.band <= case.worst_clean)
  for heard in said.filter(heard => heard.is_on_air() and heard.districts.has(district)) {
    if heard.band <= case.worst_clean { continue }
    expect spells.any(
      own => heard.tells_of(own)
        and clean.all(spell => spell.start < own.end or spell.start >= heard.end)
    )
  }
}

fn is_peak(spell: Heard, story: [Heard]) -> Bool {
  neighbors = story.filter(other => other.end == spell.start or other.start == spell.end)
  neighbors.all(other => other.band <= spell.band)
}

data Run { start: Int, best: Int, worst: Int }

// Returns each run of `lasting` hours that no missing hour parts from this one.
fn lasting_runs(bands: [Int], hour: Int, lasting: Int) -> List<Run> {
  first = (bands[..hour].find_last_where(band => band == -1) else -1) + 1
  var runs = List<Run>()
  for start in first..=bands.size - lasting {
    hours = bands[start..start + lasting].sorted()
    if hours.has(-1) { break }
    runs.push(Run { start, best: hours[0], worst: hours[lasting - 1] })
  }

  runs
}

fn check_frame(case: Case, about: Str, heard: Heard) {
  if heard.kind == "message" or not heard.is_short() { expect heard.districts == about }
  if not heard.is_short() { expect heard.start == 0 and heard.end == case.size }
}

// `about` lists the districts that the text is about.
pub fn check_text(case: Case, product: Str, about: Str, text: Str, limit: Int) {
  expect text.chars.count() <= limit
  var said = hear_all(case, text)
  opening = said.remove(0)
  expect opening.kind == product
  check_frame(case, about, opening)
  if product == "message" and is_clean_with_gaps(case, about) { expect opening.is_short() }
  if product == "radio" {
    closing = said.pop() else panic("a script has a closing")
    expect closing.kind == "end"
    check_frame(case, about, closing)
  }

  are_alerts_in_full = check_alerts(case, about, edit said)
  for heard in said {
    for district in heard.districts.bytes {
      expect about.has(district)
      if not heard.is_short() { check_sentence(case, heard, district) }

      // However short the text is, no district hears of its milder air and not of its worst.
      worst = case.bands(district).max()
      if heard.band >= 0 {
        expect said.any(other => other.band == worst and other.districts.has(district))
      }
    }
  }

  every_band = about.bytes.flat_map(district => case.bands(district))
  if every_band.max() != -1 {
    lead = said.remove(0)
    check_lead(case, about, lead)
    is_shortened = if is_untimed(case, about) { lead.districts.is_empty() } else { lead.is_short() }
    if is_shortened or not are_alerts_in_full { expect said.size == Int(every_band.has(-1)) }
  } else {
    expect said.size == 1
  }

  if every_band.has(-1) { check_notice(case, about, said.remove(0)) }
  expect said.all(detail => detail.kind is "rise" | "fall" | "steady" | "at_times" | "missing")
  expect said.all(detail => not detail.is_short())
  expect said.map(detail => detail.start).is_sorted()
}

// Checks the alerts and their advice, and takes them out of what's said. Returns true if each alert
// is in its first wording.
fn check_alerts(case: Case, about: Str, edit said: List<Heard>) -> Bool {
  after_lead = Int(worst_band(case, about) >= 0)
  var are_in_full = true
  for due in alert_model.alerts(case, about) {
    alert = said.remove(after_lead)
    expect alert.kind == "alert" and alert.band == due.name
    expect alert.districts == due.districts or (alert.is_short() and alert.districts.is_empty())
    if alert.is_short() {
      are_in_full = false
    } else {
      expect (alert.start, alert.end) == (due.start, due.end)
    }

    advice = said.remove(after_lead)
    expect advice.kind is "full_advice" | "advice" and advice.band == due.name
  }

  are_in_full
}

// Returns the text in its shortest wordings, with nothing but what must be said.
pub fn barest_text(case: Case, product: Str, about: Str) -> Text {
  every_band = about.bytes.flat_map(district => case.bands(district))
  var said: List<Text> = [if product == "message" { "message||{about}" } else { "{product}|" }]
  if every_band.max() is some(band) and band >= 0 { said.push("{lead_kind(case, about)}|{band}") }
  for due in alert_model.alerts(case, about) { said.push("alert|{due.name};advice|{due.name}") }
  if every_band.has(-1) { said.push("gaps|") }
  if product == "radio" { said.push("end|") }
  said.join(";")
}

// Returns the districts that have an hour in this band.
fn reaching(case: Case, about: Str, band: Int) -> Text {
  about.bytes.filter(district => case.bands(district).has(band)).utf8_lossy()
}

// Returns the first hour in which one of the districts is in this band, and the last.
fn extent(case: Case, about: Str, band: Int) -> (Int, Int) {
  all = about.bytes.map(district => case.bands(district))
  hours = List.filled_by(case.size, at => at).filter(at => all.any(bands => bands[at] == band))
  (hours[0], hours[hours.size - 1])
}

fn check_lead(case: Case, about: Str, lead: Heard) {
  every_band = about.bytes.flat_map(district => case.bands(district))
  expect lead.band == every_band.max() and lead.kind == lead_kind(case, about)
  if lead.is_short() and lead.districts.is_empty() { return }
  expect lead.districts == reaching(case, about, lead.band)
  if not lead.is_short() {
    expect (lead.start, lead.end) == worst_times(case, about, lead.band)
  }
}

// The lead's band is clean, and its times would take in a missing hour of one of its districts.
pub fn is_untimed(case: Case, about: Str) -> Bool {
  band = worst_band(case, about)
  if not 0 <= band <= case.worst_clean { return false }
  (start, end) = worst_times(case, about, band)
  reaching(case, about, band).bytes.any(district => case.bands(district)[start..end].has(-1))
}

// The worst band is clean, and some hour is missing.
pub fn is_clean_with_gaps(case: Case, about: Str) -> Bool {
  0 <= worst_band(case, about) <= case.worst_clean and not reaching(case, about, -1).is_empty()
}

// Every hour of the district is known and clean, and it has no alert.
pub fn is_all_clear(case: Case, district: u8) -> Bool {
  case.bands(district).all(band => 0 <= band <= case.worst_clean)
    and alert_model.alerts(case, "{Char(district)}").is_empty()
}

fn worst_band(case: Case, about: Str) -> Int {
  about.bytes.flat_map(district => case.bands(district)).max() else panic("a period has hours")
}

fn lead_kind(case: Case, about: Str) -> Str {
  every_band = about.bytes.flat_map(district => case.bands(district))
  if every_band.has(-1) { return "worst_known" }
  band = every_band.max() else panic("a period has hours")
  times = worst_times(case, about, band)
  for district in reaching(case, about, band).bytes {
    if worst_times(case, "{Char(district)}", band) != times { return "worst_at_times" }
    if not is_sustained(case.bands(district)[times.0..times.1], band, case.lasting_hours) {
      return "worst_at_times"
    }
  }

  "worst"
}

// The band fills these hours, or else it lasts, and none of the breaks in it does.
fn is_sustained(bands: [Int], band: Int, lasting: Int) -> Bool {
  picture = bands.map(each => if each == band { "#" } else { "." }).join("")
  not picture.has('.')
    or (picture.contains("#".repeat(lasting))
      and not picture.trim_chars(".").contains(".".repeat(lasting)))
}

// These go out from the band's first and last hours to the edges of their parts of the day, but
// stop at a district's missing hours.
fn worst_times(case: Case, about: Str, band: Int) -> (Int, Int) {
  var earliest = case.size, latest = 0
  for district in reaching(case, about, band).bytes {
    bands = case.bands(district)
    (first, last) = extent(case, "{Char(district)}", band)
    var start = first, end = last + 1
    while start > 0 and not case.starts_part(start) and bands[start - 1] != -1 { start -= 1 }
    while end < case.size and not case.starts_part(end) and bands[end] != -1 { end += 1 }
    earliest = min(earliest, start)
    latest = max(latest, end)
  }

  (earliest, latest)
}

fn check_notice(case: Case, about: Str, notice: Heard) {
  expect notice.kind is "missing" | "gaps"
  if notice.is_short() { return }
  expect notice.districts == reaching(case, about, -1)
  expect extent(case, about, -1) == (notice.start, notice.end - 1)
}
