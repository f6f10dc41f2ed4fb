// What a sentence says about some districts' hours, before it's put into words.
import ./bands { Band }
import ./district_hours { District }
import ./merging
import ./period { Span }
import ./story { Trend }

pub type Finding =
  | worst(Band)           // The worst air, where it's one spell that its districts share.
  | worst_at_times(Band)  // The worst air, where it comes and goes, or differs by district.
  | worst_known(Band)     // The worst air of a forecast that has missing hours.
  | air(Trend, Band)
  | missing  // Every hour of the span is missing.
  | gaps     // Some hours of the span are.

pub fn Finding.band(self) -> Band? {
  match self {
    :worst(band) | :worst_at_times(band) | :worst_known(band) | :air(_, band) => band
    :missing | :gaps => none
  }
}

// `districts` are positions in the list that was planned for.
pub data Statement { finding: Finding, districts: List<Size>, span: Span }

// Returns true if the statement's band is clean, and its times take in a missing hour of one of its
// districts.
pub fn is_clean_over_gap(districts: [District], statement: Statement, worst_clean: Band) -> Bool {
  claim result == is_clean_over_gap_spec(districts, statement, worst_clean)

  band = statement.finding.band() else return false
  Span { start, end } = statement.span
  band <= worst_clean and statement.districts.any(at => districts[at].levels[start..end].has(none))
}

pub spec fn is_clean_over_gap_spec(
  districts: [District],
  statement: Statement,
  worst_clean: Band,
) -> Bool {
  statement.finding.band() is some(band) and band <= worst_clean and any at in statement.districts {
    districts.get(at) is some(district)
      and any hour, level in district.levels { level is none and statement.span.has(hour) }
  }
}

pub spec fn is_detail(districts: [District], detail: Statement) -> Bool {
  detail.finding is :air(_, _) | :missing and holds(districts, detail)
}

// The statement is fair to each of its districts.
pub spec fn holds(districts: [District], statement: Statement) -> Bool {
  every at in statement.districts {
    merging.is_fair_to(districts, at, statement.span, statement.finding.band())
  }
}

// The statement has just the districts that reach the band, and all the hours in which they do.
// With no band, those are the missing hours.
pub spec fn takes_in(districts: [District], statement: Statement, band: Band?) -> Bool {
  every at in statement.districts { at < districts.size } and every at, district in districts {
    statement.districts.has(at) == district.levels.has(band)
      and every hour, level in district.levels {
        if level == band { statement.span.has(hour) }
      }
  }
}
