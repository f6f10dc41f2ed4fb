// Decides what has to be said about some districts, and ranks what else is worth saying.
import ./bands { Band }
import ./forecast { District }
import ./merging { Group, Member, Timing }
import ./missing_hours
import ./period { Span }
import ./spells { Spell }
import ./statements { Finding, Statement }
import ./story

pub data Plan {
  lead: Statement?,          // This gives the worst band, unless every hour is missing.
  notice: Statement?,        // This says that hours are missing, if any are.
  details: List<Statement>,  // These are in order of rank, and may be dropped.
}

pub fn plan(districts: [District], starts_part: [Bool], timing: Timing, worst_clean: Band) -> Plan {
  claim every detail in result.details { statements.is_detail(districts, detail) }
  claim gives_worst_band(districts, result.lead)
  claim if result.lead is some(lead) { is_lead(districts, starts_part, lead, timing.lasting_hours) }
  claim (result.notice is not none) == missing_hours.has_gaps(districts)
  claim if result.notice is some(notice) { missing_hours.is_notice(districts, notice) }

  timelines =
    districts.map(district => spells.find(district.levels, starts_part, timing.lasting_hours))
  members = members_of(districts, starts_part, timelines, timing)
  missing = missing_hours.missing_in(districts, timelines)
  worsts = districts.map(district => worst_of(district.levels))
  lead =
    lead_for(districts, starts_part, worsts, members, timing.lasting_hours, not missing.is_empty())
  notice = missing_hours.notice_for(districts, missing)
  groups = merging.merge(districts, members, timing, worst_clean)
  details = rank(districts, groups, missing, worsts, worst_clean)
    .filter(detail => not repeats(detail, lead) and not repeats(detail, notice))

  Plan { lead, notice, details }
}

fn members_of(
  districts: [District],
  starts_part: [Bool],
  timelines: [List<Spell>],
  timing: Timing,
) -> List<Member> {
  proved require spells.are_timelines(districts, timelines)
  proved require every at, district in districts {
    every spell in timelines[at] {
      spells.snug(district.levels, starts_part, spell.span, spell.band)
    }
  }

  claim are_fair(districts, result), are_snug(districts, starts_part, result)
  claim earn_trends(districts, result, timing.lasting_hours)
  claim every at, district in districts { tells_all(result, at, district.levels) }

  var members = List<Member>()
  for at, district in districts {
    episodes = story.episodes(district.levels, timelines[at], timing.lasting_hours)
    own = episodes.map(episode => Member { district: at, episode })
    proof spells.has_every_hour(district.levels, timelines[at], district.levels.size)
    prove tells_all(own, at, district.levels)
    members.append(own)
  }

  members
}

spec fn are_fair(districts: [District], members: [Member]) -> Bool {
  every member in members {
    merging.is_fair_to(districts, member.district, member.episode.span, member.episode.band)
  }
}

spec fn are_snug(districts: [District], starts_part: [Bool], members: [Member]) -> Bool {
  every member in members {
    districts.get(member.district) is some(district)
      and spells.snug(district.levels, starts_part, member.episode.span, member.episode.band)
  }
}

spec fn earn_trends(districts: [District], members: [Member], lasting: Int) -> Bool {
  every member in members {
    districts.get(member.district) is some(district)
      and story.earns_trend(district.levels, member.episode, lasting)
  }
}

// Each hour that has a forecast is in one of the district's episodes.
spec fn tells_all(members: [Member], district: Int, levels: [Band?]) -> Bool {
  every hour, level in levels {
    level is none or any member in members {
      member.district == district and member.episode.span.has(hour)
    }
  }
}

spec fn are_worsts(districts: [District], worsts: [Band?]) -> Bool {
  worsts.size == districts.size
    and every at, district in districts { is_worst_of(district.levels, worsts[at]) }
}

spec fn is_worst_of(levels: [Band?], worst: Band?) -> Bool {
  if worst is some(top) {
    levels.has(top) and every level in levels { (level else 0) <= top }
  } else {
    every level in levels { level is none }
  }
}

pub spec fn is_lead(
  districts: [District],
  starts_part: [Bool],
  lead: Statement,
  lasting: Int,
) -> Bool {
  lead.finding is :worst(_) | :worst_at_times(_) | :worst_known(_)
    and (lead.finding is :worst_known(_)) == missing_hours.has_gaps(districts)
    and gives_worst_band(districts, lead)
    and is_tight(districts, starts_part, lead)
    and earns_worst(districts, starts_part, lead, lasting)
}

// The lead names the worst band, and is none only if no hour has one.
pub spec fn gives_worst_band(districts: [District], lead: Statement?) -> Bool {
  if lead is some(first) {
    first.finding.band() is some(band)
      and is_worst(districts, band)
      and statements.takes_in(districts, first, band)
  } else {
    missing_hours.is_all_missing(districts)
  }
}

// The statement's times begin and end in parts of the day in which a district is in its band.
spec fn is_tight(districts: [District], starts_part: [Bool], statement: Statement) -> Bool {
  Span { start, end } = statement.span
  band = statement.finding.band()
  end <= starts_part.size
    and any district in districts { spells.begins_in(district.levels, starts_part, start, band) }
    and any district in districts { spells.ends_in(district.levels, starts_part, end, band) }
}

// A lead is plainly `worst` only if its times suit each of its districts, and in each the band
// lasts and doesn't come and go.
spec fn earns_worst(
  districts: [District],
  starts_part: [Bool],
  lead: Statement,
  lasting: Int,
) -> Bool {
  :worst(band) = lead.finding else return true
  every at in lead.districts {
    districts.get(at) is some(district)
      and spells.is_fair_spec(district.levels, lead.span, band)
      and spells.snug(district.levels, starts_part, lead.span, band)
      and story.lasts_in(district.levels, lead.span, band, lasting)
      and not story.comes_and_goes_spec(district.levels, band, lasting)
  }
}

pub spec fn is_worst(districts: [District], band: Band) -> Bool {
  any district in districts { district.levels.has(band) } and every district in districts {
    every level in district.levels { (level else 0) <= band }
  }
}

fn worst_of(levels: [Band?]) -> Band? {
  claim is_worst_of(levels, result)

  var worst: Band? = none
  for level in levels { worst = spells.worse(worst, level) }
  worst
}

// `worsts` has each district's own worst band. The lead takes in every district and every hour
// that's in the worst band of all, so nothing that's dropped can leave one of them out.
fn lead_for(
  districts: [District],
  starts_part: [Bool],
  worsts: [Band?],
  members: [Member],
  lasting: Int,
  is_partial: Bool,
) -> Statement? {
  proved require are_worsts(districts, worsts), are_fair(districts, members)
  proved require every at, district in districts { tells_all(members, at, district.levels) }
  proved require every district in districts { district.levels.size == starts_part.size }
  proved require are_snug(districts, starts_part, members), earn_trends(districts, members, lasting)
  proved require is_partial == missing_hours.has_gaps(districts)
  claim gives_worst_band(districts, result)
  claim if result is some(first) { is_lead(districts, starts_part, first, lasting) }

  band = try worst_of(worsts)
  peaks = members.filter(member => member.episode.band == band).map(member => member.episode)
  span = period.hull(peaks.map(peak => peak.span))
  prove is_worst(districts, band)
  prove every member in members { member.episode.band <= band }
  prove every member in members {
    if member.episode.band == band { span.covers(member.episode.span) }
  }

  // Nothing falls to the worst band, so there it's at times or it lasts.
  prove every member in members {
    if member.episode.band == band and member.episode.trend != :at_times {
      story.lasts_in(districts[member.district].levels, member.episode.span, band, lasting)
    }
  }

  // A part of the day goes by its worst hour, so even one spell may have long breaks in it.
  is_one_spell = peaks.all(peak => peak.span == span and peak.trend != :at_times)
    and not districts.any(district => story.comes_and_goes(district.levels, band, lasting))
  finding: Finding = if is_partial {
    :worst_known(band)
  } else if is_one_spell {
    :worst(band)
  } else {
    :worst_at_times(band)
  }

  var reached = List<Size>()
  for at, worst in worsts {
    invariant every each in 0..worsts.size {
      reached.has(each) == (each < at and worsts[each] == band)
    }

    if worst == band { reached.push(at) }
  }

  lead = Statement { finding, districts: reached, span }
  prove gives_worst_band(districts, lead)
  prove is_tight(districts, starts_part, lead)
  prove every at in lead.districts {
    any member in members { member.district == at and member.episode.band == band }
  }

  // A plain lead's times are those of each district's own spell,
  prove every member in members {
    if is_one_spell and member.episode.band == band {
      member.episode.span == span and member.episode.trend != :at_times
    }
  }

  // so they suit every one of its districts.
  prove earns_worst(districts, starts_part, lead, lasting)
  lead
}

// `said` is the lead or the notice, which has every district that has an hour in its band. A detail
// in that band can have no other district, and has none twice, so it's enough to count them.
fn repeats(detail: Statement, said: Statement?) -> Bool {
  first = said else return false
  detail.span == first.span
    and detail.finding.band() == first.finding.band()
    and detail.districts.size == first.districts.size
}

// Why a detail is worth saying, from the best reason down.
type Worth =
  | own_worst    // It's the worst air of a district that the lead leaves out, and isn't clean.
  | smog_peak    // It's another peak that's neither clean nor in the lead's band.
  | clean_worst  // It's the worst air of a district that the lead leaves out, and is clean.
  | turn         // It's another clean peak, or the end of a lasting fall.
  | lead_detail  // It narrows down the times in the lead.
  | gap_detail   // It narrows down the times in the notice.
  | background

fn worth_of(member: Member, worsts: [Band?], worst: Band?, worst_clean: Band) -> Worth {
  episode = member.episode
  if episode.band == worst { return :lead_detail }

  // A district's worst air is always a peak.
  is_own_worst = episode.band == worsts[member.district]
  if episode.shape is :peak and episode.band > worst_clean {
    return if is_own_worst { :own_worst } else { :smog_peak }
  }

  if is_own_worst { return :clean_worst }
  if episode.shape is :peak or (episode.shape is :trough and episode.trend is :fall) {
    return :turn
  }

  :background
}

data Rated { worth: Worth, statement: Statement }

fn rank(
  districts: [District],
  groups: [Group],
  missing: [Statement],
  worsts: [Band?],
  worst_clean: Band,
) -> List<Statement> {
  proved require every group in groups { merging.is_fair_to_all(districts, group) }
  proved require every group in groups { merging.is_alike(group) }
  proved require every gap in missing { statements.is_detail(districts, gap) }
  proved require are_worsts(districts, worsts)
  claim every statement in result { statements.is_detail(districts, statement) }
  claim every gap in missing { result.has(gap) }
  claim every group in groups {
    any statement in result { states(statement, group) }
  }

  // Shortening can't leave just the good news.
  claim every at, statement in result {
    every group in groups {
      if is_good_news(statement, worst_clean) and has_smog_peak(districts, group, worst_clean) {
        any earlier in 0..at { states(result[earlier], group) }
      }
    }
  }

  worst = worst_of(worsts)
  var rated = missing.map(gap => Rated { worth: :gap_detail, statement: gap })
  for group in groups {
    worth = group.members
        .map(member => worth_of(member, worsts, worst, worst_clean))
        .min_by(each => Int(each))
      else panic("a group has members")
    within = group.members.map(member => member.district)
    statement = Statement {
      finding: :air(group.trend, group.band),
      districts: within,
      span: group.span(),
    }

    rated.push(Rated { worth, statement })
  }

  rated.sort_by(each => {
    Rated { worth, statement } = each
    severity = statement.finding.band() else 0
    reach = statement.districts.size

    // Smog, and districts' worst air, go by severity. Among the rest, what reaches more districts
    // comes first.
    is_by_severity = worth is :own_worst | :smog_peak | :clean_worst
    (first, second) = if is_by_severity { (severity, reach) } else { (reach, severity) }
    (Int(worth), -first, -second, statement.span.start)
  })

  rated.map(each => each.statement)
}

spec fn states(statement: Statement, group: Group) -> Bool {
  statement.finding == :air(group.trend, group.band)
    and statement.span == group.span()
    and statement.districts == group.members.map(member => member.district)
}

spec fn is_good_news(statement: Statement, worst_clean: Band) -> Bool {
  statement.finding is :air(trend, band) and (trend is :fall or band <= worst_clean)
}

// A peak in the worst band of all needs no detail, since the lead tells of it.
spec fn has_smog_peak(districts: [District], group: Group, worst_clean: Band) -> Bool {
  group.band > worst_clean
    and not is_worst(districts, group.band)
    and any member in group.members { member.episode.shape is :peak }
}
