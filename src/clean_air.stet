// Decides which districts can go without a message, which tells their subscribers that the air is
// clean.
import ./alerts
import ./forecast { District, Forecast }
import ./period { Period }
import ./setup { Setup }
import ./template { Name }

// A missing hour mustn't pass for clean air. Nor must a dip in the smog that's too short to end an
// alert, even if it fills the period.
pub fn is_all_clear(given: Setup, hours: Period, district: District) -> Bool {
  worst_clean = given.worst_clean()
  district.levels.all(level => level is some(band) and band <= worst_clean)
    and not alerts.has_any(district, given.thresholds(), hours.size)
}

// Names the districts that are all clear, or returns none if there aren't any.
pub fn name_districts(given: Setup, predicted: Forecast) -> Text? {
  var names = List<Name>()
  for district in predicted.districts {
    if is_all_clear(given, predicted.period, district) { names.push(district.name) }
  }

  if names.is_empty() { none } else { given.places.describe(names) }
}
