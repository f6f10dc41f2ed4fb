// Works out a made-up case's alerts slowly, hour by hour. It calls nothing of the program's.
import ./made_up { Alert, Case }

// `start` and `end` count hours from the start of the period.
pub data Due { name: Int, districts: Text, start: Int, end: Int }

// Returns the alerts that the districts in `about` have, highest first.
pub fn alerts(case: Case, about: Str) -> List<Due> {
  var due = List<Due>()
  for name in reverse 0..case.alerts.size {
    districts = about.bytes.filter(district => highest(case, district) == name)
    if districts.is_empty() { continue }
    hours = districts
      .flat_map(district => case.alerts.flat_map(alert => hours_met(case, district, alert)))
      .sorted()
    var start = hours[0], end = hours[hours.size - 1] + 1
    while not case.starts_part(start) { start -= 1 }
    while not case.starts_part(end) { end += 1 }
    due.push(Due {
      name,
      districts: districts.utf8_lossy(),
      start: max(start, 0),
      end: min(end, case.size),
    })
  }

  due
}

fn highest(case: Case, district: u8) -> Int? {
  case.alerts.find_last_where(alert => hours_met(case, district, alert).size > 0)
}

// Returns the hours of the period that are in a stretch which meets the alert.
fn hours_met(case: Case, district: u8, alert: Alert) -> List<Int> {
  outside = case.outside else panic("a case with alerts says what's outside its period")
  earlier = near_side(made_up.bands_of(outside.earlier[district - 'A']).reversed()).reversed()
  later = near_side(made_up.bands_of(outside.later[district - 'A']))
  bands = earlier + case.bands(district) + later
  var stretches = List<List<Int>>(), is_open = false
  for at, band in bands {
    coming = bands[at..].first_items(case.lasting_hours)
    if coming.count(each => 0 <= each < alert.band) == case.lasting_hours { is_open = false }
    if band >= alert.band and not is_open {
      stretches.push([])
      is_open = true
    }

    if is_open { stretches[stretches.size - 1].push(at) }
  }

  stretches
    .filter(stretch => stretch.count(at => bands[at] >= alert.band) >= alert.hours)
    .flat_map(stretch => stretch.map(at => at - earlier.size))
    .filter(hour => 0 <= hour < case.size)
}

// The bands go outward from the period. Returns those before the first 48 missing hours in a row.
fn near_side(bands: [Int]) -> List<Int> {
  for at in 0..bands.size {
    if bands[at..].first_items(48).count(band => band == -1) == 48 { return bands[..at] }
  }

  bands
}
