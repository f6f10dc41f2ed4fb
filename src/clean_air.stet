// Decides which districts can go without a message, which tells their subscribers that the air is
// clean.
import ./alerts
import ./forecast { District }
import ./period { Period }
import ./setup { Setup }

// A missing hour mustn't pass for clean air. Nor must a dip in the smog that's too short to end an
// alert, even if it fills the period.
pub fn is_all_clear(given: Setup, hours: Period, district: District) -> Bool {
  worst_clean = given.worst_clean()
  district.levels.all(level => level is some(band) and band <= worst_clean)
    and not alerts.has_any(district, given.thresholds(), hours.size)
}
