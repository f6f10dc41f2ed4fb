// Finds the stretches of smog that meet an alert, in one district's readings. Those are just the
// known hours that count toward alerts, so they stop at any long gap outside the period.
import ./alert_hours { Reading }
import ./bands { Band }
import ./period { Length, Span }

// A stretch meets this if `hours` of its hours are in `band` or worse. It ends only where
// `lasting` known, milder hours in a row begin.
pub data Threshold { band: Band, hours: Int, lasting: Length }

// Returns the hours of the period from the first to the last in which a stretch that meets the
// threshold is going on. A missing hour has no reading, so readings in a row needn't be hours in a
// row.
pub fn extent(readings: [Reading], threshold: Threshold, period_size: Length) -> Span? {
  claim every hour in 0..period_size {
    if is_met(readings, threshold, hour) { result is some(span) and span.has(hour) }
  }

  claim if result is some(span) {
    span.end <= period_size
      and is_met(readings, threshold, span.start)
      and is_met(readings, threshold, span.end - 1)
  }

  // Whatever a stretch is, nobody is alarmed for too few hours of smog, and the times never stop
  // at an hour that's missing, or still as bad.
  claim if result is some(span) {
    bad_hours(readings, threshold) >= threshold.hours
      and (span.end == period_size
        or any reading in readings { reading.hour == span.end and reading.band < threshold.band })
  }

  var whole: Span? = none, past = 0
  for first, reading in readings {
    invariant past == 0 or past == readings.size or clears_at(readings, threshold, past)
    invariant every at in past..first { readings[at].band < threshold.band }
    invariant every at in first..past { not starts_at(readings, threshold, at) }
    invariant every earlier in 0..first {
      every hour in 0..period_size {
        if is_met_from(readings, threshold, earlier, hour) {
          whole is some(span) and span.has(hour)
        }
      }
    }

    if first < past or reading.band < threshold.band { continue }
    past = end_of(readings, first, threshold)
    if readings[first..past].count(each => each.band >= threshold.band) < threshold.hours {
      continue
    }

    start = max(reading.hour, 0)
    end = if past < readings.size { min(readings[past].hour, period_size) } else { period_size }
    if start < end { whole = Span { start, end }.widened(whole) }
  }

  whole
}

// Returns the position of the reading that ends this stretch, or the number of readings if none
// does.
fn end_of(readings: [Reading], first: Size, threshold: Threshold) -> Size {
  proved require first < readings.size
  claim runs_to(readings, threshold, first, result)

  var milder_from = first  // From here on, the hours have been known and milder.
  for at in first..readings.size {
    invariant first <= milder_from <= at and at - milder_from < threshold.lasting
    invariant are_milder(readings, threshold, milder_from, at)

    if readings[at].band >= threshold.band {
      milder_from = at + 1
    } else if readings[at].hour != readings[milder_from].hour + (at - milder_from) {
      milder_from = at
    }

    if at + 1 - milder_from == threshold.lasting { return milder_from }
  }

  readings.size
}

// A stretch that meets the threshold is going on at this hour.
pub spec fn is_met(readings: [Reading], threshold: Threshold, hour: Int) -> Bool {
  opaque
  any first in 0..readings.size { is_met_from(readings, threshold, first, hour) }
}

spec fn is_met_from(readings: [Reading], threshold: Threshold, first: Int, hour: Int) -> Bool {
  starts_at(readings, threshold, first) and any past in first..=readings.size {
    runs_to(readings, threshold, first, past)
      and bad_hours(readings[first..past], threshold) >= threshold.hours
      and readings[first].hour <= hour
      and (past == readings.size or hour < readings[past].hour)
  }
}

spec fn bad_hours(readings: [Reading], threshold: Threshold) -> Int {
  readings.count(reading => reading.band >= threshold.band)
}

// The reading is in the band or worse, and the air has cleared since each earlier one that is.
spec fn starts_at(readings: [Reading], threshold: Threshold, first: Int) -> Bool {
  0 <= first < readings.size
    and readings[first].band >= threshold.band
    and every earlier in 0..first {
      readings[earlier].band < threshold.band
        or any at in earlier..first { clears_at(readings, threshold, at) }
    }
}

// From `first` on, the air first clears at `past`, or else it never does and the readings end
// there.
spec fn runs_to(readings: [Reading], threshold: Threshold, first: Int, past: Int) -> Bool {
  first <= past <= readings.size
    and every at in first..past { not clears_at(readings, threshold, at) }
    and (past == readings.size or clears_at(readings, threshold, past))
}

spec fn clears_at(readings: [Reading], threshold: Threshold, at: Int) -> Bool {
  are_milder(readings, threshold, at, at + threshold.lasting)
}

// These readings are for hours in a row, and each is milder than the band.
spec fn are_milder(readings: [Reading], threshold: Threshold, first: Int, past: Int) -> Bool {
  0 <= first and past <= readings.size and every at in first..past {
    readings[at].band < threshold.band and readings[at].hour == readings[first].hour + (at - first)
  }
}
