// The forecasters' alerts.
import json { Json }
import ./template { Name }

// A district gets the alert for `hours` in this band or worse, within one stretch of smog. Those
// may lie outside the period, so they aren't limited to its length.
pub data Alert { name: Name, band: Text, hours: Hours }

pub Alert is Json

type Hours = Int where it >= 1, "must be at least 1"

// These go from the lowest to the highest.
pub type Alerts = List<Alert>
  where Set.of(it.map(alert => alert.name)).size == it.size, "needs a different name for each"
