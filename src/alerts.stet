// The forecasters' alerts, and which districts have each.
import json { Json }
import ./forecast { District }
import ./period { Length, Span }
import ./stretches { Threshold }
import ./template { Name }

// A district gets the alert for `hours` in this band or worse, within one stretch of smog. Those
// may lie outside the period, so they aren't limited to its length.
pub data Alert { name: Name, band: Text, hours: Hours }

pub Alert is Json

type Hours = Int where it >= 1, "must be at least 1"

// These go from the lowest to the highest.
pub type Alerts = List<Alert>
  where Set.of(it.map(alert => alert.name)).size == it.size, "needs a different name for each"

// `rank` is a position in the list of alerts, and `districts` are positions in that of districts.
pub data Raised { rank: Size, districts: List<Size>, span: Span }

// Returns each alert that one of the districts has, highest first. There's a threshold for each
// alert, and `starts_part` has an item for each hour of the period.
pub fn raise(districts: [District], thresholds: [Threshold], starts_part: [Bool]) -> List<Raised> {
  own = districts.map(district => own_alert(district, thresholds, starts_part.size))
  var raised = List<Raised>()
  for rank in reverse 0..thresholds.size {
    if gather(own, rank) is some(shared) {
      raised.push(Raised { ..shared, span: whole_parts(shared.span, starts_part) })
    }
  }

  raised
}

// A district's one alert. Its times take in the stretches that meet lower ones too, or they could
// stop while the smog goes on.
data Own { rank: Size, span: Span }

fn own_alert(district: District, thresholds: [Threshold], period_size: Length) -> Own? {
  var own: Own? = none
  for rank, threshold in thresholds {
    span = stretches.extent(district.readings, threshold, period_size) else continue
    own = Own { rank, span: span.widened(own?.span) }
  }

  own
}

fn gather(own: [Own?], rank: Size) -> Raised? {
  var districts = List<Size>(), span: Span? = none
  for at, each in own {
    if each is some(alert) and alert.rank == rank {
      districts.push(at)
      span = alert.span.widened(span)
    }
  }

  Raised { rank, districts, span: try span }
}

// Widens the span to whole parts of the day, but not past the period.
fn whole_parts(span: Span, starts_part: [Bool]) -> Span {
  var start = span.start, end = span.end
  while start > 0 and not starts_part[start] { start -= 1 }
  while end < starts_part.size and not starts_part[end] { end += 1 }
  Span { start, end }
}
