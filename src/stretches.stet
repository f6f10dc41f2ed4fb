// Finds the stretches of smog that meet an alert, in one district's readings.
import ./bands { Band }
import ./forecast { Reading }
import ./period { Length, Span }

// A stretch meets this if `hours` of its hours are in `band` or worse. It ends only where
// `lasting` known, milder hours in a row begin.
pub data Threshold { band: Band, hours: Int, lasting: Length }

// Returns the hours of the period from the first to the last in which a stretch that meets the
// threshold is going on. It goes by readings and not by hours, since rows may be centuries apart.
pub fn extent(readings: [Reading], threshold: Threshold, period_size: Length) -> Span? {
  var whole: Span? = none, past = 0
  for first, reading in readings {
    if first < past or reading.band < threshold.band { continue }
    past = end_of(readings, first, threshold)
    if readings[first..past].count(each => each.band >= threshold.band) < threshold.hours {
      continue
    }

    start = max(reading.hour, 0)
    end = if past < readings.size { min(readings[past].hour, period_size) } else { period_size }
    if start < end { whole = Span { start, end }.widened(whole) }
  }

  whole
}

// Returns the position of the reading that ends this stretch, or the number of readings if none
// does.
fn end_of(readings: [Reading], first: Size, threshold: Threshold) -> Size {
  var milder_from = first  // From here on, the hours have been known and milder.
  for at in first..readings.size {
    if readings[at].band >= threshold.band {
      milder_from = at + 1
    } else if readings[at].hour != readings[milder_from].hour + (at - milder_from) {
      milder_from = at
    }

    if at + 1 - milder_from == threshold.lasting { return milder_from }
  }

  readings.size
}
