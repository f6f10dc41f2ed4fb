// Finds the worst air of some districts, and makes the lead that tells of it.
import ./bands { Band }
import ./district_hours { District }
import ./merging { Member }
import ./missing_hours
import ./period { Span }
import ./spells
import ./statements { Finding, Statement }
import ./story

pub fn worst_of(levels: [Band?]) -> Band? {
  claim is_worst_of(levels, result)

  var worst: Band? = none
  for level in levels { worst = spells.worse(worst, level) }
  worst
}

// `worsts` has each district's own worst band. The lead takes in every district and every hour
// that's in the worst band of all, so nothing that's dropped can leave one of them out.
pub fn lead_for(
  districts: [District],
  starts_part: [Bool],
  worsts: [Band?],
  members: [Member],
  lasting: Int,
  is_partial: Bool,
) -> Statement? {
  proved require are_worsts(districts, worsts), are_fair(districts, members)
  proved require every at, district in districts { tells_all(members, at, district.levels) }
  proved require every district in districts { district.levels.size == starts_part.size }
  proved require are_snug(districts, starts_part, members), earn_trends(districts, members, lasting)
  proved require is_partial == missing_hours.has_gaps(districts)
  claim gives_worst_band(districts, result)
  claim if result is some(first) { is_lead(districts, starts_part, first, lasting) }

  band = try worst_of(worsts)
  peaks = members.filter(member => member.episode.band == band).map(member => member.episode)
  span = period.hull(peaks.map(peak => peak.span))
  prove is_worst(districts, band)
  prove every member in members { member.episode.band <= band }
  prove every member in members {
    if member.episode.band == band { span.covers(member.episode.span) }
  }

  // Nothing falls to the worst band, so there it's at times or it lasts.
  prove every member in members {
    if member.episode.band == band and member.episode.trend != :at_times {
      story.lasts_in(districts[member.district].levels, member.episode.span, band, lasting)
    }
  }

  // A part of the day goes by its worst hour, so even one spell may have long breaks in it.
  is_one_spell = peaks.all(peak => peak.span == span and peak.trend != :at_times)
    and not districts.any(district => story.comes_and_goes(district.levels, band, lasting))
  finding: Finding = if is_partial {
    :worst_known(band)
  } else if is_one_spell {
    :worst(band)
  } else {
    :worst_at_times(band)
  }

  var reached = List<Size>()
  for at, worst in worsts {
    invariant every each in 0..worsts.size {
      reached.has(each) == (each < at and worsts[each] == band)
    }

    if worst == band { reached.push(at) }
  }

  lead = Statement { finding, districts: reached, span }
  prove gives_worst_band(districts, lead)

  // A plain lead's times are those of each district's own spell,
  prove every member in members {
    if is_one_spell and member.episode.band == band {
      member.episode.span == span and member.episode.trend != :at_times
    }
  }

  // so they suit every one of its districts.
  prove earns_worst(districts, starts_part, lead, lasting)
  lead
}

pub spec fn is_lead(
  districts: [District],
  starts_part: [Bool],
  lead: Statement,
  lasting: Int,
) -> Bool {
  lead.finding is :worst(_) | :worst_at_times(_) | :worst_known(_)
    and (lead.finding is :worst_known(_)) == missing_hours.has_gaps(districts)
    and gives_worst_band(districts, lead)
    and is_tight(districts, starts_part, lead)
    and earns_worst(districts, starts_part, lead, lasting)
}

// The lead names the worst band, and is none only if no hour has one.
pub spec fn gives_worst_band(districts: [District], lead: Statement?) -> Bool {
  if lead is some(first) {
    first.finding.band() is some(band)
      and is_worst(districts, band)
      and statements.takes_in(districts, first, band)
  } else {
    missing_hours.is_all_missing(districts)
  }
}

// The statement's times begin and end in parts of the day in which a district is in its band.
spec fn is_tight(districts: [District], starts_part: [Bool], statement: Statement) -> Bool {
  Span { start, end } = statement.span
  band = statement.finding.band()
  end <= starts_part.size
    and any district in districts { spells.begins_in(district.levels, starts_part, start, band) }
    and any district in districts { spells.ends_in(district.levels, starts_part, end, band) }
}

// A lead is plainly `worst` only if its times suit each of its districts, and in each the band
// lasts and doesn't come and go.
spec fn earns_worst(
  districts: [District],
  starts_part: [Bool],
  lead: Statement,
  lasting: Int,
) -> Bool {
  :worst(band) = lead.finding else return true
  every at in lead.districts {
    districts.get(at) is some(district)
      and spells.is_fair_spec(district.levels, lead.span, band)
      and spells.snug(district.levels, starts_part, lead.span, band)
      and story.lasts_in(district.levels, lead.span, band, lasting)
      and not story.comes_and_goes_spec(district.levels, band, lasting)
  }
}

pub spec fn is_worst(districts: [District], band: Band) -> Bool {
  any district in districts { district.levels.has(band) } and every district in districts {
    every level in district.levels { (level else 0) <= band }
  }
}

pub spec fn are_worsts(districts: [District], worsts: [Band?]) -> Bool {
  worsts.size == districts.size
    and every at, district in districts { is_worst_of(district.levels, worsts[at]) }
}

spec fn is_worst_of(levels: [Band?], worst: Band?) -> Bool {
  if worst is some(top) {
    levels.has(top) and every level in levels { (level else 0) <= top }
  } else {
    every level in levels { level is none }
  }
}

// This and the three below are what `lead_for` needs to know of the districts' episodes.
pub spec fn are_fair(districts: [District], members: [Member]) -> Bool {
  every member in members {
    merging.is_fair_to(districts, member.district, member.episode.span, member.episode.band)
  }
}

pub spec fn are_snug(districts: [District], starts_part: [Bool], members: [Member]) -> Bool {
  every member in members {
    districts.get(member.district) is some(district)
      and spells.snug(district.levels, starts_part, member.episode.span, member.episode.band)
  }
}

pub spec fn earn_trends(districts: [District], members: [Member], lasting: Int) -> Bool {
  every member in members {
    districts.get(member.district) is some(district)
      and story.earns_trend(district.levels, member.episode, lasting)
  }
}

// Each hour that has a forecast is in one of the district's episodes.
pub spec fn tells_all(members: [Member], district: Int, levels: [Band?]) -> Bool {
  every hour, level in levels {
    level is none or any member in members {
      member.district == district and member.episode.span.has(hour)
    }
  }
}
