// Decides which districts can go without a message, which tells their subscribers that the air is
// clean.
import ./alerts
import ./district_hours { District }
import ./forecast { Forecast }
import ./period { Period }
import ./setup { Setup }
import ./template { Name }
import ./writer

// A missing hour mustn't pass for clean air. Nor must a dip in the smog that's too short to end an
// alert, even if it fills the period.
pub fn is_all_clear(given: Setup, hours: Period, district: District) -> Bool {
  claim result == is_all_clear_spec(given, hours, district)

  worst_clean = given.worst_clean()
  district.levels.all(level => level is some(band) and band <= worst_clean)
    and not alerts.has_any(district, given.thresholds(), hours.size)
}

// Names the districts that are all clear, or returns none if there aren't any.
pub fn name_districts(given: Setup, predicted: Forecast) -> Text? {
  claim names_all_clear(result, given, predicted)

  var names = List<Name>()
  for at, district in predicted.districts {
    invariant names
      == predicted.districts[..at]
        .filter(each => is_all_clear_spec(given, predicted.period, each))
        .map(each => each.name)

    if is_all_clear(given, predicted.period, district) { names.push(district.name) }
  }

  if names.is_empty() { none } else { given.places.describe(names) }
}

// No hour of the period is missing or worse than clean, and a message would have no alert to give.
pub spec fn is_all_clear_spec(given: Setup, hours: Period, district: District) -> Bool {
  opaque
  not district.levels.has(none)
    and every level in district.levels { (level else 0) <= given.worst_clean() }
    and not writer.has_any_alert(given, hours, district)
}

// The words name just the districts that are all clear, and there are none if no district is.
pub spec fn names_all_clear(words: Text?, given: Setup, predicted: Forecast) -> Bool {
  opaque
  clear =
    predicted.districts.filter(district => is_all_clear_spec(given, predicted.period, district))
  places = words else return clear.is_empty()
  clear.size > 0 and given.places.stands_for(places, clear.map(district => district.name))
}
