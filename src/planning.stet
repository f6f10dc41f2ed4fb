// Decides what has to be said about some districts, and ranks what else is worth saying.
import ./bands { Band }
import ./forecast { District }
import ./merging { Group, Member, Timing }
import ./period { Span }
import ./spells
import ./story { Trend }

pub type Finding =
  | worst(Band)           // The worst air, where it's one spell that its districts share.
  | worst_at_times(Band)  // The worst air, where it comes and goes, or differs by district.
  | worst_known(Band)     // The worst air of a forecast that has missing hours.
  | air(Trend, Band)
  | missing  // Every hour of the span is missing.
  | gaps     // Some hours of the span are.

// `districts` are positions in the list that was planned for.
pub data Statement { finding: Finding, districts: List<Size>, span: Span }

pub data Plan {
  lead: Statement?,          // This gives the worst band, unless every hour is missing.
  notice: Statement?,        // This says that hours are missing, if any are.
  details: List<Statement>,  // These are in order of rank, and may be dropped.
}

pub fn plan(districts: [District], starts_part: [Bool], timing: Timing) -> Plan {
  var members = List<Member>(), gaps = Map<Span, List<Size>>()
  for at, district in districts {
    found = spells.find(district.levels, starts_part, timing.lasting_hours)
    for spell in found {
      if spell.band is none { gaps.get_or_insert(spell.span, []).push(at) }
    }

    for episode in story.episodes(district.levels, found, timing.lasting_hours) {
      members.push(Member { district: at, episode })
    }
  }

  missing = gaps.map((span, within) => Statement { finding: :missing, districts: within, span })
  worsts = districts.map(district => worst_of(district.levels))
  lead = lead_for(worsts, members, not missing.is_empty())
  notice = notice_for(missing)
  details = rank(merging.merge(districts, members, timing), missing, worsts)
    .filter(detail => not repeats(detail, lead) and not repeats(detail, notice))

  Plan { lead, notice, details }
}

fn worst_of(levels: [Band?]) -> Band? {
  var worst: Band? = none
  for level in levels { worst = spells.worse(worst, level) }
  worst
}

// `worsts` has each district's own worst band. The lead takes in every district and every hour
// that's in the worst band of all, so nothing that's dropped can leave one of them out.
fn lead_for(worsts: [Band?], members: [Member], has_gaps: Bool) -> Statement? {
  band = try worst_of(worsts)
  peaks = members.filter(member => member.episode.band == band).map(member => member.episode)
  span = hull(peaks.map(peak => peak.span))
  finding: Finding = if has_gaps {
    :worst_known(band)
  } else if peaks.all(peak => peak.span == span and peak.trend != :at_times) {
    :worst(band)
  } else {
    :worst_at_times(band)
  }

  var districts = List<Size>()
  for at, worst in worsts {
    if worst == band { districts.push(at) }
  }

  Statement { finding, districts, span }
}

fn notice_for(missing: [Statement]) -> Statement? {
  if missing.size <= 1 { return missing.first() }
  districts = Set.of(missing.flat_map(gap => gap.districts)).keys()
  Statement { finding: :gaps, districts, span: hull(missing.map(gap => gap.span)) }
}

fn hull(spans: [Span]) -> Span {
  require spans.size > 0

  var whole = spans[0]
  for span in spans { whole = whole.hull(span) }
  whole
}

fn repeats(detail: Statement, said: Statement?) -> Bool {
  first = said else return false
  detail.span == first.span
    and detail.finding.band() == first.finding.band()
    and detail.districts.size == first.districts.size
}

pub fn Finding.band(self) -> Band? {
  match self {
    :worst(band) | :worst_at_times(band) | :worst_known(band) | :air(_, band) => band
    :missing | :gaps => none
  }
}

// Why a detail is worth saying, from the best reason down.
type Worth =
  | own_worst    // It's the worst air of a district that the lead leaves out.
  | turn         // It's another peak, or the end of a lasting fall.
  | lead_detail  // It narrows down the times in the lead.
  | gap_detail   // It narrows down the times in the notice.
  | background

fn worth_of(member: Member, worsts: [Band?], worst: Band?) -> Worth {
  episode = member.episode
  if episode.band == worst { return :lead_detail }
  if episode.band == worsts[member.district] { return :own_worst }
  if episode.shape is :peak or (episode.shape is :trough and episode.trend is :fall) {
    return :turn
  }

  :background
}

fn rank(groups: [Group], missing: [Statement], worsts: [Band?]) -> List<Statement> {
  worst = worst_of(worsts)
  var rated = missing.map(gap => (Worth.gap_detail, gap))
  for group in groups {
    worth = group.members.map(member => worth_of(member, worsts, worst)).min_by(each => Int(each))
      else panic("a group has members")
    districts = group.members.map(member => member.district)
    rated.push(
      (worth, Statement { finding: :air(group.trend, group.band), districts, span: group.span() })
    )
  }

  rated.sort_by(((worth, statement)) => {
    severity = statement.finding.band() else 0
    reach = statement.districts.size

    // Warnings go by severity. Among the rest, what reaches more districts comes first.
    (first, second) = if worth is :own_worst { (severity, reach) } else { (reach, severity) }
    (Int(worth), -first, -second, statement.span.start)
  })

  rated.map(((_, statement)) => statement)
}
