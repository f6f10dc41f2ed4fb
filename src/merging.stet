// Decides which districts' episodes can be told in one sentence.
import ./bands { Band }
import ./district_hours { District }
import ./period { Span }
import ./spells { is_fair }
import ./story { Episode, Trend }

pub data Timing {
  lasting_hours: Int,  // A change has to hold this long to be a rise or a fall.
  similar_hours: Int,  // Episodes may be merged if their starts, and their ends, are this close.
}

// `district` is a position in the list of districts.
pub data Member { district: Size, episode: Episode }

// Episodes of one trend and band. `hull` covers them all, and `core` is the hours that they share.
pub data Group { trend: Trend, band: Band, members: List<Member>, hull: Span, core: Span }

// Returns the hours that are told. They err toward caution: bad air is announced from when it
// reaches the first district, and relief from when it reaches the last.
pub fn Group.span(self) -> Span {
  match @trend {
    :rise | :at_times => @hull
    :fall | :steady => @core
  }
}

// Puts each episode in one group, whose statement holds for every one of its districts.
pub fn merge(
  districts: [District],
  members: [Member],
  timing: Timing,
  worst_clean: Band,
) -> List<Group> {
  proved require every member in members {
    is_fair_to(districts, member.district, member.episode.span, member.episode.band)
  }

  claim every group in result { is_fair_to_all(districts, group) }
  claim every group in result { keeps_hours(districts, group, worst_clean) }
  claim every group in result {
    every later in members { stops_short(group, later, worst_clean) }
  }

  claim every group in result { is_alike(group) }
  claim every member in members {
    any group in result { group.members.has(member) }
  }

  clean_episodes =
    members.filter(each => each.episode.band <= worst_clean).group_by(each => each.district)
  prove every each in members {
    if each.episode.band <= worst_clean {
      clean_episodes.get(each.district) is some(own) and own.has(each)
    }
  }

  rules = Rules { districts, timing, worst_clean, clean_episodes }
  var groups = List<Group>()
  in_order = members.sorted_by(each => (each.episode.span.start, each.episode.span.end))
  for done, member in in_order {
    invariant every i in 0..done {
      any group in groups { group.members.has(in_order[i]) }
    }

    if rules.find_group(groups, member) is some((at, joined)) {
      groups[at] = joined
    } else {
      Episode { trend, band, span, .. } = member.episode
      groups.push(Group { trend, band, members: [member], hull: span, core: span })
    }
  }

  groups
}

// All that it takes to judge a merge.
data Rules {
  districts: [District],
  timing: Timing,
  worst_clean: Band,
  clean_episodes: Map<Size, List<Member>>,  // This goes by the position of the district.
}

// Returns the latest group that can take the member, and what it would become.
fn Rules.find_group(self, groups: [Group], member: Member) -> (Size, Group)? {
  claim if result is some((_, joined)) { is_fair_to_all(@districts, joined) }
  claim if result is some((_, joined)) { keeps_hours(@districts, joined, @worst_clean) }
  claim if result is some((_, joined)) {
    every each in joined.members { not @runs_into_clean_air(joined, each) }
  }

  claim if result is some((at, joined)) {
    at < groups.size
      and joined.members == groups[at].members + [member]
      and joined.trend == groups[at].trend
      and joined.trend == member.episode.trend
      and joined.band == groups[at].band
      and joined.band == member.episode.band
  }

  for at, group in reverse groups {
    // Groups are in order of their starts, so the rest are further off still.
    if member.episode.span.start - group.hull.start > @timing.similar_hours { break }
    if @join(group, member) is some(joined) { return (at, joined) }
  }

  none
}

// Returns the group with the member in it, or none if they can't share a sentence. Every reason to
// refuse a merge is here.
fn Rules.join(self, group: Group, member: Member) -> Group? {
  episode = member.episode
  if episode.trend != group.trend or episode.band != group.band { return none }

  // They need an hour in common. A district's episodes never overlap, so it can't join twice.
  core = try group.core.overlap(episode.span)
  hull = group.hull.hull(episode.span)
  if max(core.start - hull.start, hull.end - core.end) > @timing.similar_hours { return none }

  // The group's times may have changed, so its old members are checked again.
  joined = Group { ..group, members: group.members + [member], hull, core }
  if joined.members.any(each => @runs_into_clean_air(joined, each)) { return none }
  told = joined.span()
  for each in joined.members {
    levels = @districts[each.district].levels
    if not is_fair(levels, told, joined.band) { return none }
    if @cuts_needed_hours(told, each.episode, levels) { return none }
    if @is_brief_fall(joined, levels) { return none }
  }

  joined
}

// Returns true if the group's air is bad, and its times go on past the member's, into a clean
// episode of that district.
fn Rules.runs_into_clean_air(self, group: Group, member: Member) -> Bool {
  (own_end, told_end) = (member.episode.span.end, group.span().end)
  group.band > @worst_clean
    and own_end < told_end
    and @clean_episodes.get(member.district) is some(own)
    and own.any(later => own_end <= later.episode.span.start < told_end)
}

// An episode may be cut short only if it's clean, and its district has worse air to be told of.
fn Rules.cuts_needed_hours(self, told: Span, episode: Episode, levels: [Band?]) -> Bool {
  if told.hull(episode.span) == told { return false }
  episode.band > @worst_clean or not levels.any(level => (level else 0) > episode.band)
}

// A fall has to last from the hour at which it's told, which may be later than the district's own.
fn Rules.is_brief_fall(self, group: Group, levels: [Band?]) -> Bool {
  group.trend == :fall
    and not story.stays_at_most(levels, group.span().start, group.band, @timing.lasting_hours)
}

pub spec fn is_fair_to(districts: [District], at: Int, span: Span, band: Band?) -> Bool {
  0 <= at < districts.size and spells.is_fair_spec(districts[at].levels, span, band)
}

pub spec fn is_fair_to_all(districts: [District], group: Group) -> Bool {
  every member in group.members {
    is_fair_to(districts, member.district, group.span(), group.band)
  }
}

pub spec fn is_alike(group: Group) -> Bool {
  every member in group.members {
    member.episode.trend == group.trend and member.episode.band == group.band
  }
}

// All of an episode's hours are told, unless it's clean and isn't the worst air of its district.
spec fn keeps_hours(districts: [District], group: Group, worst_clean: Band) -> Bool {
  every member in group.members {
    group.span().covers(member.episode.span)
      or (member.episode.band <= worst_clean
        and districts.get(member.district) is some(district)
        and any level in district.levels { (level else 0) > member.episode.band })
  }
}

// Bad air isn't carried on into a clean episode that follows it in one of its districts.
spec fn stops_short(group: Group, later: Member, worst_clean: Band) -> Bool {
  every member in group.members {
    if later.district == member.district
        and later.episode.band <= worst_clean < group.band
        and later.episode.span.start >= member.episode.span.end {
      group.span().end <= later.episode.span.start
    }
  }
}
