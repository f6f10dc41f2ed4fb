// Ranks the details, so that a short text drops those that matter least.
import ./bands { Band }
import ./district_hours { District }
import ./merging { Group, Member }
import ./statements { Statement }
import ./worst_air

// Why a detail is worth saying, from the best reason down.
type Worth =
  | own_worst    // It's the worst air of a district that the lead leaves out, and isn't clean.
  | smog_peak    // It's another peak that's neither clean nor in the lead's band.
  | clean_worst  // It's the worst air of a district that the lead leaves out, and is clean.
  | turn         // It's another clean peak, or the end of a lasting fall.
  | lead_detail  // It narrows down the times in the lead.
  | gap_detail   // It narrows down the times in the notice.
  | background

fn worth_of(member: Member, worsts: [Band?], worst: Band?, worst_clean: Band) -> Worth {
  episode = member.episode
  if episode.band == worst { return :lead_detail }

  // A district's worst air is always a peak.
  is_own_worst = episode.band == worsts[member.district]
  if episode.shape is :peak and episode.band > worst_clean {
    return if is_own_worst { :own_worst } else { :smog_peak }
  }

  if is_own_worst { return :clean_worst }
  if episode.shape is :peak or (episode.shape is :trough and episode.trend is :fall) {
    return :turn
  }

  :background
}

data Rated { worth: Worth, statement: Statement }

pub fn rank(
  districts: [District],
  groups: [Group],
  missing: [Statement],
  worsts: [Band?],
  worst_clean: Band,
) -> List<Statement> {
  proved require every group in groups { merging.is_fair_to_all(districts, group) }
  proved require every group in groups { merging.is_alike(group) }
  proved require every gap in missing { statements.is_detail(districts, gap) }
  proved require worst_air.are_worsts(districts, worsts)
  claim every statement in result { statements.is_detail(districts, statement) }
  claim every gap in missing { result.has(gap) }
  claim every group in groups {
    any statement in result { states(statement, group) }
  }

  // Shortening can't leave just the good news.
  claim every at, statement in result {
    every group in groups {
      if is_good_news(statement, worst_clean) and has_smog_peak(districts, group, worst_clean) {
        any earlier in 0..at { states(result[earlier], group) }
      }
    }
  }

  worst = worst_air.worst_of(worsts)
  var rated = missing.map(gap => Rated { worth: :gap_detail, statement: gap })
  for group in groups {
    worth = group.members
        .map(member => worth_of(member, worsts, worst, worst_clean))
        .min_by(each => Int(each))
      else panic("a group has members")
    within = group.members.map(member => member.district)
    statement = Statement {
      finding: :air(group.trend, group.band),
      districts: within,
      span: group.span(),
    }

    rated.push(Rated { worth, statement })
  }

  rated.sort_by(each => {
    Rated { worth, statement } = each
    severity = statement.finding.band() else 0
    reach = statement.districts.size

    // Smog, and districts' worst air, go by severity. Among the rest, what reaches more districts
    // comes first.
    is_by_severity = worth is :own_worst | :smog_peak | :clean_worst
    (first, second) = if is_by_severity { (severity, reach) } else { (reach, severity) }
    (Int(worth), -first, -second, statement.span.start)
  })

  rated.map(each => each.statement)
}

spec fn states(statement: Statement, group: Group) -> Bool {
  statement.finding == :air(group.trend, group.band)
    and statement.span == group.span()
    and statement.districts == group.members.map(member => member.district)
}

spec fn is_good_news(statement: Statement, worst_clean: Band) -> Bool {
  statement.finding is :air(trend, band) and (trend is :fall or band <= worst_clean)
}

// A peak in the worst band of all needs no detail, since the lead tells of it.
spec fn has_smog_peak(districts: [District], group: Group, worst_clean: Band) -> Bool {
  group.band > worst_clean
    and not worst_air.is_worst(districts, group.band)
    and any member in group.members { member.episode.shape is :peak }
}
