// Decides what has to be said about some districts, and ranks what else is worth saying.
import ./bands { Band }
import ./forecast { District }
import ./merging { Group, Member, Timing }
import ./missing_hours
import ./spells { Spell }
import ./statements { Statement }
import ./story
import ./worst_air

pub data Plan {
  lead: Statement?,          // This gives the worst band, unless every hour is missing.
  notice: Statement?,        // This says that hours are missing, if any are.
  details: List<Statement>,  // These are in order of rank, and may be dropped.
}

pub fn plan(districts: [District], starts_part: [Bool], timing: Timing, worst_clean: Band) -> Plan {
  claim every detail in result.details { statements.is_detail(districts, detail) }
  claim worst_air.gives_worst_band(districts, result.lead)
  claim if result.lead is some(lead) {
    worst_air.is_lead(districts, starts_part, lead, timing.lasting_hours)
  }

  claim (result.notice is not none) == missing_hours.has_gaps(districts)
  claim if result.notice is some(notice) { missing_hours.is_notice(districts, notice) }

  timelines =
    districts.map(district => spells.find(district.levels, starts_part, timing.lasting_hours))
  members = members_of(districts, starts_part, timelines, timing)
  missing = missing_hours.missing_in(districts, timelines)
  worsts = districts.map(district => worst_air.worst_of(district.levels))
  lead = worst_air.lead_for(
    districts,
    starts_part,
    worsts,
    members,
    timing.lasting_hours,
    not missing.is_empty(),
  )
  notice = missing_hours.notice_for(districts, missing)
  groups = merging.merge(districts, members, timing, worst_clean)
  details = rank(districts, groups, missing, worsts, worst_clean)
    .filter(detail => not repeats(detail, lead) and not repeats(detail, notice))

  Plan { lead, notice, details }
}

fn members_of(
  districts: [District],
  starts_part: [Bool],
  timelines: [List<Spell>],
  timing: Timing,
) -> List<Member> {
  proved require spells.are_timelines(districts, timelines)
  proved require every at, district in districts {
    every spell in timelines[at] {
      spells.snug(district.levels, starts_part, spell.span, spell.band)
    }
  }

  claim worst_air.are_fair(districts, result), worst_air.are_snug(districts, starts_part, result)
  claim worst_air.earn_trends(districts, result, timing.lasting_hours)
  claim every at, district in districts { worst_air.tells_all(result, at, district.levels) }

  var members = List<Member>()
  for at, district in districts {
    episodes = story.episodes(district.levels, timelines[at], timing.lasting_hours)
    own = episodes.map(episode => Member { district: at, episode })
    proof spells.has_every_hour(district.levels, timelines[at], district.levels.size)
    prove worst_air.tells_all(own, at, district.levels)
    members.append(own)
  }

  members
}

// `said` is the lead or the notice, which has every district that has an hour in its band. A detail
// in that band can have no other district, and has none twice, so it's enough to count them.
fn repeats(detail: Statement, said: Statement?) -> Bool {
  first = said else return false
  detail.span == first.span
    and detail.finding.band() == first.finding.band()
    and detail.districts.size == first.districts.size
}

// Why a detail is worth saying, from the best reason down.
type Worth =
  | own_worst    // It's the worst air of a district that the lead leaves out, and isn't clean.
  | smog_peak    // It's another peak that's neither clean nor in the lead's band.
  | clean_worst  // It's the worst air of a district that the lead leaves out, and is clean.
  | turn         // It's another clean peak, or the end of a lasting fall.
  | lead_detail  // It narrows down the times in the lead.
  | gap_detail   // It narrows down the times in the notice.
  | background

fn worth_of(member: Member, worsts: [Band?], worst: Band?, worst_clean: Band) -> Worth {
  episode = member.episode
  if episode.band == worst { return :lead_detail }

  // A district's worst air is always a peak.
  is_own_worst = episode.band == worsts[member.district]
  if episode.shape is :peak and episode.band > worst_clean {
    return if is_own_worst { :own_worst } else { :smog_peak }
  }

  if is_own_worst { return :clean_worst }
  if episode.shape is :peak or (episode.shape is :trough and episode.trend is :fall) {
    return :turn
  }

  :background
}

data Rated { worth: Worth, statement: Statement }

fn rank(
  districts: [District],
  groups: [Group],
  missing: [Statement],
  worsts: [Band?],
  worst_clean: Band,
) -> List<Statement> {
  proved require every group in groups { merging.is_fair_to_all(districts, group) }
  proved require every group in groups { merging.is_alike(group) }
  proved require every gap in missing { statements.is_detail(districts, gap) }
  proved require worst_air.are_worsts(districts, worsts)
  claim every statement in result { statements.is_detail(districts, statement) }
  claim every gap in missing { result.has(gap) }
  claim every group in groups {
    any statement in result { states(statement, group) }
  }

  // Shortening can't leave just the good news.
  claim every at, statement in result {
    every group in groups {
      if is_good_news(statement, worst_clean) and has_smog_peak(districts, group, worst_clean) {
        any earlier in 0..at { states(result[earlier], group) }
      }
    }
  }

  worst = worst_air.worst_of(worsts)
  var rated = missing.map(gap => Rated { worth: :gap_detail, statement: gap })
  for group in groups {
    worth = group.members
        .map(member => worth_of(member, worsts, worst, worst_clean))
        .min_by(each => Int(each))
      else panic("a group has members")
    within = group.members.map(member => member.district)
    statement = Statement {
      finding: :air(group.trend, group.band),
      districts: within,
      span: group.span(),
    }

    rated.push(Rated { worth, statement })
  }

  rated.sort_by(each => {
    Rated { worth, statement } = each
    severity = statement.finding.band() else 0
    reach = statement.districts.size

    // Smog, and districts' worst air, go by severity. Among the rest, what reaches more districts
    // comes first.
    is_by_severity = worth is :own_worst | :smog_peak | :clean_worst
    (first, second) = if is_by_severity { (severity, reach) } else { (reach, severity) }
    (Int(worth), -first, -second, statement.span.start)
  })

  rated.map(each => each.statement)
}

spec fn states(statement: Statement, group: Group) -> Bool {
  statement.finding == :air(group.trend, group.band)
    and statement.span == group.span()
    and statement.districts == group.members.map(member => member.district)
}

spec fn is_good_news(statement: Statement, worst_clean: Band) -> Bool {
  statement.finding is :air(trend, band) and (trend is :fall or band <= worst_clean)
}

// A peak in the worst band of all needs no detail, since the lead tells of it.
spec fn has_smog_peak(districts: [District], group: Group, worst_clean: Band) -> Bool {
  group.band > worst_clean
    and not worst_air.is_worst(districts, group.band)
    and any member in group.members { member.episode.shape is :peak }
}
