// One district's share of a forecast.
import ./alert_hours { Reading }
import ./bands { Band }
import ./period { Length }
import ./template { Name }

// A band for each hour of the period, or none where there's no prediction.
pub type Levels = List<Band?>

// The texts go by `levels`, and alerts by `readings`. Only `new` makes a District, and it works the
// levels out from the readings, so the two can't disagree.
pub type District {
  pub readonly name: Name,
  pub readonly levels: Levels,
  pub readonly readings: List<Reading>,  // These are in order of time.
}

// `known` has one reading for each hour that has a prediction, in any order.
pub fn District.new(name: Name, take known: List<Reading>, period_size: Length) -> District {
  claim result.name == name and result.levels.size == period_size
  claim agree(result.levels, result.readings)

  known.sort_by_int(reading => reading.hour)
  readings = alert_hours.within_reach(known, period_size)
  var levels: Levels = List.filled(period_size, none)
  for reading in readings {
    if 0 <= reading.hour < period_size { levels[reading.hour] = reading.band }
  }

  District { name, levels, readings }
}

// Each hour of the period has the band of its reading, and is missing only if it has none.
spec fn agree(levels: [Band?], readings: [Reading]) -> Bool {
  every hour, level in levels {
    if level is some(band) {
      readings.has(Reading { hour, band })
    } else {
      every reading in readings { reading.hour != hour }
    }
  }
}
