// The forecasters' alerts, and which districts have each.
import json { Json }
import ./district_hours { District }
import ./period { Length, Span }
import ./spells
import ./stretches { Threshold }
import ./template { Name }

// A district gets the alert for `hours` in this band or worse, within one stretch of smog. Those
// may lie outside the period, so they aren't limited to its length.
pub data Alert { name: Name, band: Text, hours: Hours }

pub Alert is Json

type Hours = Int where it >= 1, "must be at least 1"

// These go from the lowest to the highest.
pub type Alerts = List<Alert>
  where Set.of(it.map(alert => alert.name)).size == it.size, "needs a different name for each"

// `rank` is a position in the list of alerts, and `districts` are positions in that of districts.
pub data Raised { rank: Size, districts: List<Size>, span: Span }

// Returns each alert that one of the districts has, highest first. There's a threshold for each
// alert, and `starts_part` has an item for each hour of the period.
pub fn raise(districts: [District], thresholds: [Threshold], starts_part: [Bool]) -> List<Raised> {
  claim every alert in result {
    is_raised(districts, thresholds, starts_part, alert)
      and is_due(districts, thresholds, starts_part.size, alert.rank)
  }

  claim every rank in 0..thresholds.size {
    if is_due(districts, thresholds, starts_part.size, rank) {
      any alert in result { alert.rank == rank }
    }
  }

  claim every at in 1..result.size { result[at - 1].rank > result[at].rank }

  own = districts.map(district => own_alert(district, thresholds, starts_part.size))
  var raised = List<Raised>()
  for rank in reverse 0..thresholds.size {
    if gather(own, rank) is some(shared) {
      raised.push(Raised { ..shared, span: whole_parts(shared.span, starts_part) })
    }
  }

  raised
}

pub fn has_any(district: District, thresholds: [Threshold], period_size: Length) -> Bool {
  claim result
    == any rank in 0..thresholds.size { is_due([district], thresholds, period_size, rank) }

  own_alert(district, thresholds, period_size) is not none
}

// A district's one alert. Its times take in the stretches that meet lower ones too, or they could
// stop while the smog goes on.
data Own { rank: Size, span: Span }

fn own_alert(district: District, thresholds: [Threshold], period_size: Length) -> Own? {
  claim is_own(district, thresholds, period_size, result)

  var own: Own? = none
  for rank, threshold in thresholds {
    span = stretches.extent(district.readings, threshold, period_size) else continue
    own = Own { rank, span: span.widened(own?.span) }
  }

  own
}

fn gather(own: [Own?], rank: Size) -> Raised? {
  claim if result is some(shared) {
    shared.rank == rank
      and every at in shared.districts { at < own.size }
      and every at, each in own {
        shared.districts.has(at) == (each?.rank == rank)
          and if each is some(alert) and alert.rank == rank { shared.span.covers(alert.span) }
      }
      and any at in shared.districts {
        own[at] is some(alert) and alert.span.start == shared.span.start
      }
      and any at in shared.districts {
        own[at] is some(alert) and alert.span.end == shared.span.end
      }
  } else {
    every each in own { each?.rank != rank }
  }

  var districts = List<Size>(), span: Span? = none
  for at, each in own {
    if each is some(alert) and alert.rank == rank {
      districts.push(at)
      span = alert.span.widened(span)
    }
  }

  Raised { rank, districts, span: try span }
}

// Widens the span to whole parts of the day, but not past the period.
fn whole_parts(span: Span, starts_part: [Bool]) -> Span {
  proved require span.end <= starts_part.size
  claim result.covers(span) and is_whole_parts(starts_part, result)
  claim spells.in_one_part(starts_part, result.start, span.start + 1)
  claim spells.in_one_part(starts_part, span.end - 1, result.end)

  var start = span.start, end = span.end
  while start > 0 and not starts_part[start] { start -= 1 }
  while end < starts_part.size and not starts_part[end] { end += 1 }
  Span { start, end }
}

// One of the districts has this alert.
pub spec fn is_due(
  districts: [District],
  thresholds: [Threshold],
  period_size: Int,
  rank: Int,
) -> Bool {
  any district in districts { is_highest_met(district, thresholds, period_size, rank) }
}

// This is the highest alert that one of the district's stretches in the period meets.
spec fn is_highest_met(
  district: District,
  thresholds: [Threshold],
  period_size: Int,
  rank: Int,
) -> Bool {
  thresholds.get(rank) is some(threshold)
    and meets(district, threshold, period_size)
    and every higher in rank + 1..thresholds.size {
      not meets(district, thresholds[higher], period_size)
    }
}

spec fn meets(district: District, threshold: Threshold, period_size: Int) -> Bool {
  any hour in 0..period_size { stretches.is_met(district.readings, threshold, hour) }
}

// A stretch that meets one of the alerts is going on at this hour.
spec fn is_in_smog(district: District, thresholds: [Threshold], hour: Int) -> Bool {
  any threshold in thresholds { stretches.is_met(district.readings, threshold, hour) }
}

// The alert has just the districts that have it. Its times are the fewest whole parts of the day
// that take in every hour of the period in which one of them is in a stretch that meets any alert.
pub spec fn is_raised(
  districts: [District],
  thresholds: [Threshold],
  starts_part: [Bool],
  alert: Raised,
) -> Bool {
  opaque
  size = starts_part.size
  every at in alert.districts { at < districts.size }
    and every at, district in districts {
      alert.districts.has(at) == is_highest_met(district, thresholds, size, alert.rank)
    }
    and every at in alert.districts {
      every hour in 0..size {
        if is_in_smog(districts[at], thresholds, hour) { alert.span.has(hour) }
      }
    }
    and is_whole_parts(starts_part, alert.span)
    and any at in alert.districts {
      any hour in alert.span.start..alert.span.end {
        is_in_smog(districts[at], thresholds, hour)
          and spells.in_one_part(starts_part, alert.span.start, hour + 1)
      }
    }
    and any at in alert.districts {
      any hour in alert.span.start..alert.span.end {
        is_in_smog(districts[at], thresholds, hour)
          and spells.in_one_part(starts_part, hour, alert.span.end)
      }
    }
}

spec fn is_whole_parts(starts_part: [Bool], span: Span) -> Bool {
  span.end <= starts_part.size
    and (span.start == 0 or starts_part[span.start])
    and (span.end == starts_part.size or starts_part[span.end])
}

spec fn is_own(district: District, thresholds: [Threshold], period_size: Int, own: Own?) -> Bool {
  some(Own { rank, span }) = own
    else return every threshold in thresholds { not meets(district, threshold, period_size) }

  is_highest_met(district, thresholds, period_size, rank)
    and span.end <= period_size
    and is_in_smog(district, thresholds, span.start)
    and is_in_smog(district, thresholds, span.end - 1)
    and every hour in 0..period_size {
      if is_in_smog(district, thresholds, hour) { span.has(hour) }
    }
}
