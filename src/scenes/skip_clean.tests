// Examples of --skip-clean.
import server/scenarios { CommandResult, run_command }
import ../drafts { Region }
import ../main { with_tool }
import ./machine {
  add_to_setup, remove_from_setup, set_in_setup, write_districts, write_three_districts,
}

with scenarios

test "the districts that get no message are named in a last section" {
  with_tool(() => {
    write_districts(
      ["Daxing", "Haidian", "Shunyi", "Huairou", "Miyun", "Yanqing"],
      [
        [("100", 6), ("200", 18)],
        [("50", 24)],
        [("50", 12), ("100", 12)],
        [("20", 24)],
        [("20", 12), ("60", 12)],
        [("20", 24)],
      ],
    )
    north = Region { name: "the far north", districts: ["Huairou", "Miyun", "Yanqing"] }
    add_to_setup("places.regions", north)
    expect run_command("setup grid --skip-clean").stdout.lines() == [
      "== Bulletin ==",
      "Beijing smog bulletin, from Friday (8 January) morning through Friday (8 January) night.",
      "Pollution will be heavy in Daxing from Friday afternoon through Friday night.",
      "Yellow alert for Daxing from Friday afternoon through Friday night.",
      "Children, older people and anyone with heart or lung disease there should stay indoors.",
      "It will be low in Haidian from Friday morning through Friday night.",
      "It will be minimal in Huairou and Yanqing from Friday morning through Friday night.",
      "It will be light in Daxing on Friday morning.",
      "It will be low in Shunyi from Friday morning through Friday afternoon.",
      "It will be minimal in Miyun from Friday morning through Friday afternoon.",
      "It will build to light levels in Shunyi from Friday evening through Friday night.",
      "It will build to low levels in Miyun from Friday evening through Friday night.",
      "",
      "== Radio script ==",
      "Here is the smog forecast for Beijing. Expect heavy pollution in Daxing from Friday afternoon through Friday night. Yellow alert for Daxing from Friday afternoon through Friday night. If you're there, limit your time outdoors. In Haidian, it's low from Friday morning through Friday night. In Huairou and Yanqing, it's minimal from Friday morning through Friday night. In Daxing, it's light on Friday morning. In Shunyi, it's low from Friday morning through Friday afternoon. In Shunyi, it builds to light from Friday evening through Friday night. In Miyun, it builds to low from Friday evening through Friday night. That's the smog forecast.",
      "",
      "== District messages ==",
      "Daxing smog: heavy from Friday afternoon through Friday night. Yellow alert from Friday afternoon through Friday night. Limit time outdoors.",
      "Shunyi smog: light from Friday evening through Friday night. Level low from Friday morning through Friday afternoon.",
      "",
      "== Clean air, so no message ==",
      "the far north and Haidian",
    ]
  })
}

test "if no district gets a message, their section has no title either" {
  with_tool(() => {
    write_three_districts([[("50", 24)], [("20", 24)], [("20", 24)]])
    expect run_command("setup grid --skip-clean").stdout.lines() == [
      "== Bulletin ==",
      "Beijing smog bulletin, from Friday (8 January) morning through Friday (8 January) night.",
      "Pollution will be low in Daxing from Friday morning through Friday night.",
      "It will be minimal in Haidian and Miyun from Friday morning through Friday night.",
      "",
      "== Radio script ==",
      "Here is the smog forecast for Beijing. Expect low pollution in Daxing from Friday morning through Friday night. In Haidian and Miyun, it's minimal from Friday morning through Friday night. That's the smog forecast.",
      "",
      "== Clean air, so no message ==",
      "all districts",
    ]
  })
}

test "one hour that's worse than clean keeps a message" {
  with_tool(() => {
    write_three_districts([[("75", 24)], [("75", 8), ("75.1", 1), ("75", 15)], [("20", 24)]])
    expect run_command("setup grid --only messages --skip-clean") == CommandResult {
      stdout: "Haidian smog: light at times on Friday afternoon. Level low on Friday morning. Level low from Friday evening through Friday night.\n",
    }
  })
}

test "worse air outside the period keeps no message, and then nothing is printed" {
  with_tool(() => {
    write_districts(["Daxing", "Miyun"], [[("100", 24), ("50", 24)], [("20", 48)]])
    set_in_setup("hours", 24)
    expect run_command("setup grid --only messages --from 2027-01-09T06:00 --skip-clean")
      == CommandResult {}
  })
}

test "by default only the first band is clean, so low air keeps its messages" {
  with_tool(() => {
    write_districts(["Daxing", "Miyun"], [[("50", 24)], [("36", 24)]])
    remove_from_setup("clean_through")
    expect run_command("setup grid --skip-clean").stdout.lines() == [
      "== Bulletin ==",
      "Beijing smog bulletin, from Friday (8 January) morning through Friday (8 January) night.",
      "Pollution will be low in all districts from Friday morning through Friday night.",
      "",
      "== Radio script ==",
      "Here is the smog forecast for Beijing. Expect low pollution in all districts from Friday morning through Friday night. That's the smog forecast.",
      "",
      "== District messages ==",
      "Daxing smog: low from Friday morning through Friday night.",
      "Miyun smog: low from Friday morning through Friday night.",
    ]
  })
}

test "a message that's left out needs no room, and one that's kept still does" {
  with_tool(() => {
    write_districts(["Shijingshan", "Miyun"], [[("20", 24)], [("100", 24)]])
    set_in_setup("message.limit", 22)
    expect run_command("setup grid --only messages").exit_code == 1
    expect run_command("setup grid --only messages --skip-clean")
      == CommandResult { stdout: "Miyun: light at worst.\n" }
    expect run_command("setup grid --skip-clean").exit_code == 0
    set_in_setup("message.limit", 21)
    expect run_command("setup grid --skip-clean") == CommandResult {
      exit_code: 1,
      stderr: "smog: the message for Miyun needs at least 22 characters for what must be said, but its limit is 21\n",
    }
  })
}

test "a missing hour isn't clean, so it keeps a message" {
  with_tool(() => {
    write_three_districts([[("20", 23), ("NA", 1)], [("", 24)], [("20", 24)]])
    expect run_command("setup grid --only messages --skip-clean").stdout.lines() == [
      "Daxing smog: worst known is minimal, from Friday morning until 05:00 on Saturday. No forecast from 05:00 on Saturday until 06:00 on Saturday.",
      "Haidian smog: No forecast from Friday morning through Friday night.",
    ]
    expect run_command("setup grid --skip-clean").stdout.ends_with("no message ==\nMiyun\n")
  })
}

test "an alert keeps a message, even if the whole period is a clean dip in the smog" {
  with_tool(() => {
    write_districts(
      ["Daxing", "Miyun"],
      [[("300", 24), ("20", 2), ("300", 4)], [("300", 24), ("20", 3), ("300", 3)]],
    )
    set_in_setup("hours", 2)
    expect run_command("setup grid --only messages --from 2027-01-09T06:00 --skip-clean").stdout
      == "Daxing smog: minimal from Saturday morning until 08:00 on Saturday. Red alert from Saturday morning until 08:00 on Saturday. Stay indoors, windows shut.\n"
  })
}
