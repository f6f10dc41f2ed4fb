// Examples of which details are told, and which are merged.
import server/scenarios { run_command }
import ../drafts { beijing }
import ../main { with_tool }
import ../setup
import ./machine {
  Runs, remove_from_setup, script_within, set_in_setup, write_districts, write_grid,
  write_three_districts,
}

with scenarios

test "with room for one detail, the smog's return is told, and not the all-clear" {
  with_tool(() => {
    clearing: Runs = [("300", 6), ("20", 24)]
    write_three_districts([[("300", 6), ("20", 18), ("200", 6)], clearing, clearing])
    remove_from_setup("clean_through")
    expect script_within(220)
      == "Expect severe pollution in all districts on Friday morning. In Daxing, it builds to heavy on Saturday morning."
  })
}

test "a later peak that's clean doesn't take the place of an all-clear" {
  with_tool(() => {
    clearing: Runs = [("300", 6), ("20", 24)]
    write_three_districts([[("300", 6), ("20", 18), ("60", 6)], clearing, clearing])
    expect script_within(220)
      == "Expect severe pollution in all districts on Friday morning. In all districts, it's down to minimal from Friday afternoon through Friday night."
  })
}

test "an earlier peak, or one elsewhere, takes the place of an all-clear" {
  with_tool(() => {
    write_three_districts([
      [("200", 6), ("100", 6), ("300", 4), ("20", 20)],
      [("100", 12), ("300", 4), ("20", 20)],
      [("100", 12), ("300", 4), ("100", 14), ("200", 6)],
    ])
    expect script_within(300)
      == "Expect severe pollution in all districts on Friday evening. In Daxing, it's heavy on Friday morning. In Miyun, it builds to heavy on Saturday afternoon."
  })
}

test "news of clean air doesn't crowd out heavy smog" {
  names = setup.parse(beijing).places.districts
  day: Runs = [("50", 6), ("20", 6), ("50", 4), ("20", 8)]
  var columns: List<Runs> = List.filled(names.size, [("20", 48)])
  for at in 1..=6 { columns[at] = day + day }
  columns[7] = [("300", 6), ("20", 18), ("200", 11), ("20", 13)]
  six = "In Xicheng, Chaoyang, Haidian, Fengtai, Shijingshan and Fangshan"
  with_tool(() => {
    write_grid(names, columns)
    expect script_within(700)
      == [
        "Expect severe pollution in Daxing on Friday morning.",
        "{six}, it's low on Friday morning.",
        "{six}, it builds to low on Friday evening.",
        "In Daxing, it builds to heavy from Saturday morning through Saturday afternoon.",
        "{six}, it builds to low on Saturday morning.",
        "{six}, it builds to low on Saturday evening.",
      ].join(" ")
  })
}

test "the worse peak is told first, even if a milder one reaches more districts" {
  with_tool(() => {
    milder: Runs = [("140", 6), ("20", 6), ("100", 4), ("20", 8)]
    write_districts(
      ["Daxing", "Miyun", "Pinggu"],
      [[("300", 6), ("20", 6), ("200", 4), ("20", 8)], milder, milder],
    )
    expect script_within(240)
      == "Expect severe pollution in Daxing on Friday morning. In Miyun and Pinggu, it's moderate on Friday morning. In Daxing, it builds to heavy on Friday evening."
  })
}

test "a merge leaves out no hour of heavy air" {
  with_tool(() => {
    write_districts(
      ["Daxing", "Miyun"],
      [
        [("300", 6), ("", 18), ("200", 12), ("20", 12)],
        [("300", 6), ("", 24), ("200", 6), ("20", 12)],
      ],
    )
    remove_from_setup("places.regions.0")
    expect run_command("setup grid --only bulletin").stdout.lines() == [
      "Beijing smog bulletin, from Friday (8 January) morning through Saturday (9 January) night.",
      "Where there is a forecast, pollution will peak at severe levels in Daxing and Miyun on Friday morning.",
      "Yellow alert for Daxing and Miyun from Friday morning through Saturday afternoon.",
      "Children, older people and anyone with heart or lung disease there should stay indoors.",
      "The forecast has gaps for Daxing and Miyun from Friday afternoon through Saturday morning.",
      "There is no forecast for Daxing from Friday afternoon through Friday night.",
      "There is no forecast for Miyun from Friday afternoon through Saturday morning.",
      "It will be heavy in Daxing from Saturday morning through Saturday afternoon.",
      "It will be heavy in Miyun on Saturday afternoon.",
      "It will have eased to minimal levels in Daxing and Miyun from Saturday evening through Saturday night.",
    ]
  })
}

test "a merged rise doesn't run on into a district's clean air" {
  with_tool(() => {
    write_districts(
      ["Pinggu", "Daxing", "Miyun"],
      [[("300", 16)], [("20", 6), ("200", 6), ("20", 4)], [("20", 6), ("200", 10)]],
    )
    expect run_command("setup grid --only bulletin").stdout.lines() == [
      "Beijing smog bulletin, from Friday (8 January) morning through Friday (8 January) evening.",
      "Pollution will be severe in Pinggu from Friday morning through Friday evening.",
      "Yellow alert for Pinggu from Friday morning through Friday evening.",
      "Children, older people and anyone with heart or lung disease there should stay indoors.",
      "It will be minimal in Daxing and Miyun on Friday morning.",
      "It will build to heavy levels in Daxing on Friday afternoon.",
      "It will build to heavy levels in Miyun from Friday afternoon through Friday evening.",
      "It will have eased to minimal levels in Daxing on Friday evening.",
    ]
  })
}

test "a merged rise may start early for one district, and run on into another's milder smog" {
  with_tool(() => {
    write_districts(
      ["Pinggu", "Daxing", "Miyun"],
      [[("300", 24)], [("20", 6), ("200", 10), ("100", 8)], [("20", 12), ("200", 12)]],
    )
    set_in_setup("similar_hours", 8)
    expect run_command("setup grid --only bulletin").stdout.lines() == [
      "Beijing smog bulletin, from Friday (8 January) morning through Friday (8 January) night.",
      "Pollution will be severe in Pinggu from Friday morning through Friday night.",
      "Red alert for Pinggu from Friday morning through Friday night.",
      "Everyone there should stay indoors and keep the windows shut.",
      "Yellow alert for Miyun from Friday evening through Friday night.",
      "Children, older people and anyone with heart or lung disease there should stay indoors.",
      "It will be minimal in Daxing and Miyun on Friday morning.",
      "It will build to heavy levels in Daxing and Miyun from Friday afternoon through Friday night.",
      "It will have eased to light levels in Daxing on Friday night.",
    ]
  })
}
