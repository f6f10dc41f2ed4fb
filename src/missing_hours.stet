// Finds the hours that have no forecast, and makes the notice that tells of them.
import ./bands { Band }
import ./district_hours { District }
import ./period { Span }
import ./spells { Spell }
import ./statements { Statement }

// Districts that are missing just the same hours share a statement.
pub fn missing_in(districts: [District], timelines: [List<Spell>]) -> List<Statement> {
  proved require spells.are_timelines(districts, timelines)
  claim are_gaps(districts, result)
  claim result.is_empty() == not has_gaps(districts)

  gaps = districts_by_gap(timelines)
  found = gaps.map((span, within) => Statement { finding: :missing, districts: within, span })
  prove every span, within in gaps {
    any gap in found { gap.span == span and gap.districts == within }
  }

  prove every at, district in districts { has_all_gaps(found, at, district.levels) } by {
    spells.has_every_hour(district.levels, timelines[at], district.levels.size)
    prove every spell in timelines[at] {
      spell.band is not none
        or any gap in found { gap.span == spell.span and gap.districts.has(at) }
    }
  }

  found
}

// For each spell of missing hours, returns the positions of the districts that have it.
fn districts_by_gap(timelines: [List<Spell>]) -> Map<Span, List<Size>> {
  claim every span, within in result {
    within.size > 0 and every at in within {
      timelines.get(at) is some(timeline) and timeline.has(Spell { span, band: none })
    }
  }

  claim every at, timeline in timelines {
    every spell in timeline {
      if spell.band is none { result.get(spell.span) is some(within) and within.has(at) }
    }
  }

  var gaps = Map<Span, List<Size>>()
  for at, timeline in timelines {
    for spell in timeline {
      if spell.band is none { gaps.get_or_insert(spell.span, []).push(at) }
    }
  }

  gaps
}

pub fn notice_for(districts: [District], missing: [Statement]) -> Statement? {
  proved require are_gaps(districts, missing)
  claim (result is none) == missing.is_empty()
  claim if result is some(notice) { is_notice(districts, notice) }

  if missing.size <= 1 { return missing.first() }
  within = Set.of(missing.flat_map(gap => gap.districts)).keys()
  Statement { finding: :gaps, districts: within, span: period.hull(missing.map(gap => gap.span)) }
}

// The notice runs from the first missing hour to the last, and has just the districts that have
// any. It says that all of its hours are missing only if they are.
pub spec fn is_notice(districts: [District], notice: Statement) -> Bool {
  Span { start, end } = notice.span
  statements.takes_in(districts, notice, none)
    and any district in districts { district.levels.get(start) is some(none) }
    and any district in districts { district.levels.get(end - 1) is some(none) }
    and (notice.finding is :gaps
      or (notice.finding is :missing and statements.holds(districts, notice)))
}

pub spec fn has_gaps(districts: [District]) -> Bool {
  any district in districts { district.levels.has(none) }
}

pub spec fn is_all_missing(districts: [District]) -> Bool {
  every district in districts {
    every level in district.levels { level is none }
  }
}

// The statements are about missing hours alone, and between them they have every one.
spec fn are_gaps(districts: [District], gaps: [Statement]) -> Bool {
  every gap in gaps {
    gap.finding is :missing and gap.districts.size > 0 and statements.holds(districts, gap)
  } and every at, district in districts { has_all_gaps(gaps, at, district.levels) }
}

spec fn has_all_gaps(gaps: [Statement], district: Int, levels: [Band?]) -> Bool {
  every hour, level in levels {
    level is not none or any gap in gaps { gap.districts.has(district) and gap.span.has(hour) }
  }
}
