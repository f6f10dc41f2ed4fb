import ./samples

// Lists the groups that have this trend, each as its districts and the hours that are told.
fn merged(trend: Trend, pictures: [Str], similar_hours: Int = 3, worst_clean: Band = 0) -> Text {
  districts = samples.districts(pictures)
  var members = List<Member>()
  for at, district in districts {
    found = spells.find(district.levels, samples.part_starts(pictures[at]), 3)
    for episode in story.episodes(district.levels, found, 3) {
      members.push(Member { district: at, episode })
    }
  }

  groups = merge(districts, members, Timing { lasting_hours: 3, similar_hours }, worst_clean)
  groups
    .filter(group => group.trend == trend)
    .map(group => {
      names = group.members.map(member => districts[member.district].name).sorted().join("")
      "{names} {group.span().start}-{group.span().end}"
    })
    .join(", ")
}

const staggered = ["000 222 222 111 000", "000 000 222 222 000"]

test "a rise is told from the first district's, and a fall from the last's" {
  expect merged(:rise, staggered) == "AB 3-12"
  expect merged(:fall, staggered) == "A 9-12, AB 12-15"
}

test "a spike is told from the first district's start to the last one's end" {
  expect merged(:at_times, ["000 020 020 111", "000 000 020 020"]) == "AB 3-12"
}

test "bad air may run on into milder air, but not into a later clean spell" {
  rises = ["000 222 222 000 000", "000 000 222 222 000"]
  expect merged(:rise, rises) == "A 3-9, B 6-12"
  expect merged(:fall, rises) == "AB 12-15"
  expect merged(:at_times, ["000 020 020 000", "000 000 020 020"]) == "A 3-9, B 6-12"
  expect merged(:rise, staggered, worst_clean: 1) == "A 3-9, B 6-12"

  // The clean spell needn't come next, and a clean hour in a milder spell doesn't count.
  expect merged(:rise, ["000 222 111 000", "000 222 222 222"], 6) == "A 3-6, B 3-12"
  expect merged(:rise, ["000 222 101 000", "000 222 222 000"]) == "AB 3-9"
}

test "a rise that's clean may run on into cleaner air" {
  expect merged(:rise, ["000 111 000", "000 111 111"], worst_clean: 1) == "AB 3-9"
}

test "episodes that are further apart than similar_hours stay apart" {
  expect merged(:rise, staggered, similar_hours: 2) == "A 3-9, B 6-12"
  expect merged(:rise, ["000 222", "000 222"], similar_hours: 0) == "AB 3-6"
}

test "a chain of near neighbors doesn't join distant ones" {
  pictures = ["000 222 222 222", "000 000 222 222", "000 000 000 222"]
  expect merged(:rise, pictures) == "AB 3-12, C 9-12"
}

test "different bands, and episodes with no hour in common, stay apart" {
  expect merged(:rise, ["000 222", "000 333"]) == "A 3-6, B 3-6"
  expect merged(:rise, ["000 222 000", "000 000 222"]) == "A 3-6, B 6-9"
}

test "a merge never takes in an hour that's worse or missing" {
  expect merged(:rise, ["000 111 111", "000 111 333"]) == "B 3-6, A 3-9, B 6-9"
  expect merged(:rise, ["000 111 111", "000 111 1.1"]) == "B 3-7, A 3-9"
}

test "a merged fall has to last in every district" {
  expect merged(:fall, ["222 00 0 222", "222 22 0 000"]) == "A 3-6, B 5-9"
}

test "a merge never names a band that a district doesn't reach in those hours" {
  expect merged(:steady, ["1111 00 1111", ".... 11 ...."], similar_hours: 9) == "A 0-10, B 4-6"
  expect merged(
    :steady,
    ["1111 00 1111 222", ".... 11 2222 222"],
    similar_hours: 9,
    worst_clean: each(0, 1),
  ) == "A 0-10, B 4-6"
}

test "a merge never cuts short a district's worst air, even if it's clean" {
  worst_clean = each(0, 4)
  expect merged(:steady, ["444 444 000", "444 000 000"], worst_clean: worst_clean) == "B 0-3, A 0-6"
  expect merged(:steady, ["004 444 000", "444 000 000"], worst_clean: worst_clean) == "B 0-3, A 0-6"
}

test "milder air is cut to the hours that its districts share, but only if it's clean" {
  before = ["111 111 444", "111 444 444"]
  expect merged(:steady, before, worst_clean: 1) == "AB 0-3"
  expect merged(:steady, before) == "B 0-3, A 0-6"
  after = ["444 111 111", "444 444 111"]
  expect merged(:fall, after, worst_clean: 1) == "AB 6-9"
  expect merged(:fall, after) == "A 3-9, B 6-9"
}
