// Decides which of a district's hours count toward its alerts.
import ./bands { Band }
import ./period { Length }

// An hour that has a prediction. `hour` counts from the period's start, and may be outside it.
pub data Reading { hour: Int, band: Band }

// Nobody knows what the air did in this many missing hours in a row.
const long_gap_hours = 48

// Leaves out the readings that are on the far side of a long gap outside the period.
pub fn within_reach(readings: [Reading], period_size: Length) -> List<Reading> {
  proved require every at, reading in readings {
    every earlier in 0..at { readings[earlier].hour <= reading.hour }
  }

  claim every reading in result { readings.has(reading) }
  claim every reading in readings {
    result.has(reading) == not is_beyond_long_gap(readings, period_size, reading.hour)
  }

  var first = readings.partition_point(reading => reading.hour < 0), earliest = 0
  while first > 0 and readings[first - 1].hour >= earliest - long_gap_hours {
    invariant every start in earliest + 1..=-48 { not starts_long_gap(readings, start) }

    first -= 1
    earliest = readings[first].hour
  }

  var past = readings.partition_point(reading => reading.hour < period_size)
  var latest = period_size - 1
  while past < readings.size and readings[past].hour <= latest + long_gap_hours {
    invariant every start in period_size..=latest - 48 { not starts_long_gap(readings, start) }

    latest = readings[past].hour
    past += 1
  }

  prove starts_long_gap(readings, earliest - 48) and starts_long_gap(readings, latest + 1)
  readings[first..past]
}

// Between this hour and the period, there are 48 in a row that have no reading.
spec fn is_beyond_long_gap(readings: [Reading], period_size: Int, hour: Int) -> Bool {
  any start in hour + 1..=-48 { starts_long_gap(readings, start) }
    or any start in period_size..=hour - 48 { starts_long_gap(readings, start) }
}

spec fn starts_long_gap(readings: [Reading], start: Int) -> Bool {
  every reading in readings { not start <= reading.hour < start + 48 }
}
