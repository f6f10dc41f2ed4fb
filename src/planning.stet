// Decides what has to be said about some districts, and ranks what else is worth saying.
import ./bands { Band }
import ./district_hours { District }
import ./merging { Member, Timing }
import ./missing_hours
import ./ranking
import ./spells { Spell }
import ./statements { Statement }
import ./story
import ./worst_air

pub data Plan {
  lead: Statement?,          // This gives the worst band, unless every hour is missing.
  notice: Statement?,        // This says that hours are missing, if any are.
  details: List<Statement>,  // These are in order of rank, and may be dropped.
}

pub fn plan(districts: [District], starts_part: [Bool], timing: Timing, worst_clean: Band) -> Plan {
  claim every detail in result.details { statements.is_detail(districts, detail) }
  claim worst_air.gives_worst_band(districts, result.lead)
  claim if result.lead is some(lead) {
    worst_air.is_lead(districts, starts_part, lead, timing.lasting_hours)
  }

  claim (result.notice is not none) == missing_hours.has_gaps(districts)
  claim if result.notice is some(notice) { missing_hours.is_notice(districts, notice) }

  timelines =
    districts.map(district => spells.find(district.levels, starts_part, timing.lasting_hours))
  members = members_of(districts, starts_part, timelines, timing)
  missing = missing_hours.missing_in(districts, timelines)
  worsts = districts.map(district => worst_air.worst_of(district.levels))
  lead = worst_air.lead_for(
    districts,
    starts_part,
    worsts,
    members,
    timing.lasting_hours,
    not missing.is_empty(),
  )
  notice = missing_hours.notice_for(districts, missing)
  groups = merging.merge(districts, members, timing, worst_clean)
  details = ranking.rank(districts, groups, missing, worsts, worst_clean)
    .filter(detail => not repeats(detail, lead) and not repeats(detail, notice))

  Plan { lead, notice, details }
}

fn members_of(
  districts: [District],
  starts_part: [Bool],
  timelines: [List<Spell>],
  timing: Timing,
) -> List<Member> {
  proved require spells.are_timelines(districts, timelines)
  proved require every at, district in districts {
    every spell in timelines[at] {
      spells.snug(district.levels, starts_part, spell.span, spell.band)
    }
  }

  claim worst_air.are_fair(districts, result), worst_air.are_snug(districts, starts_part, result)
  claim worst_air.earn_trends(districts, result, timing.lasting_hours)
  claim every at, district in districts { worst_air.tells_all(result, at, district.levels) }

  var members = List<Member>()
  for at, district in districts {
    episodes = story.episodes(district.levels, timelines[at], timing.lasting_hours)
    own = episodes.map(episode => Member { district: at, episode })
    proof spells.has_every_hour(district.levels, timelines[at], district.levels.size)
    prove worst_air.tells_all(own, at, district.levels)
    members.append(own)
  }

  members
}

// `said` is the lead or the notice, which has every district that has an hour in its band. A detail
// in that band can have no other district, and has none twice, so it's enough to count them.
fn repeats(detail: Statement, said: Statement?) -> Bool {
  first = said else return false
  detail.span == first.span
    and detail.finding.band() == first.finding.band()
    and detail.districts.size == first.districts.size
}
