// These tests run the real main on a simulated machine.
import server/scenarios { CommandResult, run_command, write_file }
import ./drafts { Region, beijing }
import ./scenes/machine {
  Runs, add_to_setup, first_message, read_grid, remove_from_setup, script_within, set_in_setup,
  write_districts, write_grid, write_three_districts,
}

with scenarios

const episode: Str = embed "../examples/episode.csv"
const episode_texts: Str = embed "../examples/episode.txt"
const chinese_episode: Str = embed "../examples/episode-zh.csv"

// The machine starts with Beijing's example, in the files "setup" and "grid".
pub fn with_tool(scene: fn()) {
  scenarios.run(main, autostart: false, files: [("setup", beijing), ("grid", episode)], scene)
}

// Changes one byte of a valid input, or cuts the input off there.
fn damaged(text: Str, position: u16, new_byte: u8?) -> List<u8> {
  var bytes = copy text.bytes
  at = Int(position) % bytes.size
  if new_byte is some(byte) { bytes[at] = byte } else { bytes.truncate(at) }
  bytes
}

test "the example is written as examples/episode.txt shows" {
  with_tool(() => expect run_command("setup grid") == CommandResult { stdout: episode_texts })
}

test "--only prints one kind of text, with no title" {
  with_tool(() => {
    [bulletin, radio, messages] = ["bulletin", "radio", "messages"].map(
      name => run_command("setup grid --only {name}").stdout
    ) else panic("there are three")
    expect episode_texts
      == "== Bulletin ==\n{bulletin}\n== Radio script ==\n{radio}\n== District messages ==\n{messages}"
  })
}

test "every word comes from the setup, so the texts can be in Chinese" {
  with_tool(() => {
    write_file("setup", drafts.beijing_in_chinese)
    write_file("grid", chinese_episode)
    expect run_command("setup grid --only bulletin").stdout.lines()[..7] == [
      "北京市空气质量预报（1月8日上午至1月9日夜间）",
      "已有预报中最差为严重污染，出现在南部周五傍晚至周六下午。",
      "周五下午至周六下午，南部空气重污染橙色预警。",
      "当地居民应避免户外运动，外出请戴口罩。",
      "周五傍晚至周六下午，城六区空气重污染黄色预警。",
      "当地儿童、老年人和心肺疾病患者应留在室内。",
      "周六10时至周六13时，延庆暂无预报。",
    ]
    expect not run_command("setup grid --only messages").stdout.bytes.any(byte => byte.is_letter())
  })
}

test "hours past the last row are missing, and not clean" {
  with_tool(() => {
    expect first_message("--from 2027-01-09T22:00")
      == "Dongcheng smog: worst known is minimal, on Saturday night. No forecast from Sunday morning through Monday evening."
    write_file("grid", episode + "2027-02-01T06:00{",".repeat(16)}\n")
    expect first_message("--from 2027-02-01T06:00")
      == "Dongcheng smog: No forecast from Monday morning through Tuesday night."
  })
}

test "a year can be told from the earliest hour that's read, and from the latest" {
  with_tool(() => {
    set_in_setup("hours", 8760)
    expect first_message("--from 0001-01-01T00:00")
      == "Dongcheng smog: No forecast from 00:00 on Monday (1 January) until 00:00 on Tuesday (1 January)."
    write_file("grid", episode + "9997-12-31T23:00{",".repeat(16)}\n")
    expect first_message("--from 9997-12-31T23:00")
      == "Dongcheng smog: No forecast from 23:00 on Wednesday (31 December) until 23:00 on Thursday (31 December)."
  })
}

test "the shortest message still has the worst band" {
  with_tool(() => {
    write_file("setup", drafts.without_alerts().text())
    set_in_setup("message.limit", 29)
    expect first_message() == "Dongcheng: heavy at worst."
  })
}

test "a setup whose lead could never say where or when is refused" {
  with_tool(() => {
    remove_from_setup("bulletin.worst.0")
    expect run_command("setup grid --only bulletin") == CommandResult {
      exit_code: 2,
      stderr: "smog: in the setup, \"bulletin.worst\": needs a first wording that has \{when}\n",
    }
  })
}

test "a setup whose worst_known can't leave out its times is refused, even with no gaps" {
  product = each("bulletin", "radio", "message")
  with_tool(() => {
    set_in_setup("{product}.worst_known.1", `Worst known: {band}, {when}.`)
    expect run_command("setup grid") == CommandResult {
      exit_code: 2,
      stderr: "smog: in the setup, \"{product}.worst_known\": needs a wording that has no \{when}\n",
    }
  })
}

test "a limit with no room for the worst band fails, and nothing is printed" {
  with_tool(() => {
    write_file("setup", drafts.without_alerts().text())
    set_in_setup("message.limit", 26)
    expect run_command("setup grid") == CommandResult {
      exit_code: 1,
      stderr: "smog: the message for Shijingshan needs at least 28 characters for what must be said, but its limit is 26\n",
    }
  })
}

test "bad input exits with 2, and says where it is" {
  with_tool(() => {
    write_file("bad", "time,Haidian\n2027-01-08T06:00,-1\n")
    expect run_command("setup bad") == CommandResult {
      exit_code: 2,
      stderr: "smog: in the forecast, line 2: Haidian has \"-1\", which isn't a number from 0 up, or a mark for missing\n",
    }

    expect run_command("setup x")
      == CommandResult { exit_code: 2, stderr: "smog: x: no such file or folder\n" }
    swapped = run_command("grid setup")
    expect swapped.exit_code == 2 and swapped.stderr.starts_with("smog: in the setup, ")
    expect run_command("setup grid --from tomorrow").exit_code == 2
  })
}

test "a lead has no times just if it's clean and they'd take in a missing hour" {
  with_tool(() => {
    write_three_districts([
      [("20", 1), ("", 46), ("20", 1)],
      [("60", 6), ("", 18), ("60", 24)],
      [("20", 6), ("", 42)],
    ])
    remove_from_setup("clean_through")
    set_in_setup("message.limit", 110)
    expect run_command("setup grid --only messages").stdout.lines() == [
      "Daxing smog: worst known is minimal. No forecast from 07:00 on Friday until 05:00 on Sunday.",
      "Haidian smog: worst known is low, from Friday morning through Saturday night. Forecast has gaps.",
      "Miyun: worst known is minimal, on Friday morning. No forecast from Friday afternoon through Saturday night.",
    ]
  })
}

test "details follow a lead that has no times, even if it has no places" {
  with_tool(() => {
    write_three_districts([[("60", 6), ("", 6), ("60", 12)], [("60", 24)], [("20", 24)]])
    expect run_command("setup grid").stdout.lines() == [
      "== Bulletin ==",
      "Beijing smog bulletin, from Friday (8 January) morning through Friday (8 January) night.",
      "Worst known pollution: low.",
      "There is no forecast for Daxing on Friday afternoon.",
      "It will be minimal in Miyun from Friday morning through Friday night.",
      "It will be low in Daxing on Friday morning.",
      "It will be low in Haidian from Friday morning through Friday night.",
      "It will be low in Daxing from Friday evening through Friday night.",
      "",
      "== Radio script ==",
      "Here is the smog forecast for Beijing. The worst that we know of is low pollution. We have no forecast for Daxing on Friday afternoon. In Miyun, it's minimal from Friday morning through Friday night. In Daxing, it's low on Friday morning. In Haidian, it's low from Friday morning through Friday night. In Daxing, it's low from Friday evening through Friday night. That's the smog forecast.",
      "",
      "== District messages ==",
      "Daxing smog: worst known is low. No forecast on Friday afternoon. Level low on Friday morning. Level low from Friday evening through Friday night.",
      "Haidian smog: low from Friday morning through Friday night.",
      "Miyun smog: minimal from Friday morning through Friday night.",
    ]
  })
}

test "a lead that has no times takes the first such wording that fits, or fails" {
  full = "where there is a forecast, and much of it is missing, the worst known is minimal."
  short = "where there is a forecast, the worst known is minimal."
  (limit, expected) = each(
    (108, CommandResult { stdout: "Daxing: {full} Forecast has gaps." }),
    (81, CommandResult { stdout: "Daxing: {short} Forecast has gaps." }),
    (
      80,
      CommandResult {
        exit_code: 1,
        stderr: "smog: the message for Daxing needs at least 81 characters for what must be said, but its limit is 80\n",
      },
    ),
  )
  with_tool(() => {
    write_three_districts([[("20", 1), ("", 4), ("20", 1)], [("20", 6)], [("20", 6)]])

    // The wording with times is now the shortest.
    set_in_setup("message.worst_known.1", full.replace("minimal", `{band}`))
    add_to_setup("message.worst_known", short.replace("minimal", `{band}`))
    set_in_setup("message.limit", limit)
    ran = run_command("setup grid --only messages")
    expect CommandResult { ..ran, stdout: ran.stdout.cut('\n').0 } == expected
  })
}

test "a message's opening doesn't put back the times that a clean lead left out" {
  with_tool(() => {
    write_three_districts([[("20", 1), ("", 46), ("20", 1)], [("20", 48)], [("20", 48)]])
    set_in_setup("message.opening.0", `{places}, {when}:`)
    expect run_command("setup grid --only messages").stdout.lines() == [
      "Daxing: worst known is minimal. No forecast from 07:00 on Friday until 05:00 on Sunday. Level minimal from Friday morning until 07:00 on Friday.",
      "Haidian, from Friday (8 January) morning through Saturday (9 January) night: minimal from Friday morning through Saturday night.",
      "Miyun, from Friday (8 January) morning through Saturday (9 January) night: minimal from Friday morning through Saturday night.",
    ]
  })
}

test "a message's opening has no times just if its lead is clean and any hour is missing" {
  timed = "Miyun, from Friday (8 January) morning through Friday (8 January) night:"
  (cell, opening, band) =
    each(("20", "Miyun:", "minimal"), ("75", "Miyun:", "low"), ("76", timed, "light"))
  with_tool(() => {
    write_districts(["Miyun"], [[("", 6), (cell, 10), ("", 8)]])
    set_in_setup("message.opening.0", `{places}, {when}:`)
    set_in_setup(
      "message.worst_known.0",
      `the worst air in the hours for which we have a forecast is {band}, {when}.`,
    )
    remove_from_setup("message.gaps.0")
    set_in_setup("message.limit", 120)
    expect first_message() == "{opening} worst known is {band}. Forecast has gaps."
  })
}

test "with room for one detail, the smog's return is told, and not the all-clear" {
  with_tool(() => {
    clearing: Runs = [("300", 6), ("20", 24)]
    write_three_districts([[("300", 6), ("20", 18), ("200", 6)], clearing, clearing])
    remove_from_setup("clean_through")
    expect script_within(220)
      == "Expect severe pollution in all districts on Friday morning. In Daxing, it builds to heavy on Saturday morning."
  })
}

test "a later peak that's clean doesn't take the place of an all-clear" {
  with_tool(() => {
    clearing: Runs = [("300", 6), ("20", 24)]
    write_three_districts([[("300", 6), ("20", 18), ("60", 6)], clearing, clearing])
    expect script_within(220)
      == "Expect severe pollution in all districts on Friday morning. In all districts, it's down to minimal from Friday afternoon through Friday night."
  })
}

test "an earlier peak, or one elsewhere, takes the place of an all-clear" {
  with_tool(() => {
    write_three_districts([
      [("200", 6), ("100", 6), ("300", 4), ("20", 20)],
      [("100", 12), ("300", 4), ("20", 20)],
      [("100", 12), ("300", 4), ("100", 14), ("200", 6)],
    ])
    expect script_within(300)
      == "Expect severe pollution in all districts on Friday evening. In Daxing, it's heavy on Friday morning. In Miyun, it builds to heavy on Saturday afternoon."
  })
}

test "news of clean air doesn't crowd out heavy smog" {
  names = setup.parse(beijing).places.districts
  day: Runs = [("50", 6), ("20", 6), ("50", 4), ("20", 8)]
  var columns: List<Runs> = List.filled(names.size, [("20", 48)])
  for at in 1..=6 { columns[at] = day + day }
  columns[7] = [("300", 6), ("20", 18), ("200", 11), ("20", 13)]
  six = "In Xicheng, Chaoyang, Haidian, Fengtai, Shijingshan and Fangshan"
  with_tool(() => {
    write_grid(names, columns)
    expect script_within(700)
      == [
        "Expect severe pollution in Daxing on Friday morning.",
        "{six}, it's low on Friday morning.",
        "{six}, it builds to low on Friday evening.",
        "In Daxing, it builds to heavy from Saturday morning through Saturday afternoon.",
        "{six}, it builds to low on Saturday morning.",
        "{six}, it builds to low on Saturday evening.",
      ].join(" ")
  })
}

test "the worse peak is told first, even if a milder one reaches more districts" {
  with_tool(() => {
    milder: Runs = [("140", 6), ("20", 6), ("100", 4), ("20", 8)]
    write_districts(
      ["Daxing", "Miyun", "Pinggu"],
      [[("300", 6), ("20", 6), ("200", 4), ("20", 8)], milder, milder],
    )
    expect script_within(240)
      == "Expect severe pollution in Daxing on Friday morning. In Miyun and Pinggu, it's moderate on Friday morning. In Daxing, it builds to heavy on Friday evening."
  })
}

test "a merge leaves out no hour of heavy air" {
  with_tool(() => {
    write_districts(
      ["Daxing", "Miyun"],
      [
        [("300", 6), ("", 18), ("200", 12), ("20", 12)],
        [("300", 6), ("", 24), ("200", 6), ("20", 12)],
      ],
    )
    remove_from_setup("places.regions.0")
    expect run_command("setup grid --only bulletin").stdout.lines() == [
      "Beijing smog bulletin, from Friday (8 January) morning through Saturday (9 January) night.",
      "Where there is a forecast, pollution will peak at severe levels in Daxing and Miyun on Friday morning.",
      "Yellow alert for Daxing and Miyun from Friday morning through Saturday afternoon.",
      "Children, older people and anyone with heart or lung disease there should stay indoors.",
      "The forecast has gaps for Daxing and Miyun from Friday afternoon through Saturday morning.",
      "There is no forecast for Daxing from Friday afternoon through Friday night.",
      "There is no forecast for Miyun from Friday afternoon through Saturday morning.",
      "It will be heavy in Daxing from Saturday morning through Saturday afternoon.",
      "It will be heavy in Miyun on Saturday afternoon.",
      "It will have eased to minimal levels in Daxing and Miyun from Saturday evening through Saturday night.",
    ]
  })
}

test "a merged rise doesn't run on into a district's clean air" {
  with_tool(() => {
    write_districts(
      ["Pinggu", "Daxing", "Miyun"],
      [[("300", 16)], [("20", 6), ("200", 6), ("20", 4)], [("20", 6), ("200", 10)]],
    )
    expect run_command("setup grid --only bulletin").stdout.lines() == [
      "Beijing smog bulletin, from Friday (8 January) morning through Friday (8 January) evening.",
      "Pollution will be severe in Pinggu from Friday morning through Friday evening.",
      "Yellow alert for Pinggu from Friday morning through Friday evening.",
      "Children, older people and anyone with heart or lung disease there should stay indoors.",
      "It will be minimal in Daxing and Miyun on Friday morning.",
      "It will build to heavy levels in Daxing on Friday afternoon.",
      "It will build to heavy levels in Miyun from Friday afternoon through Friday evening.",
      "It will have eased to minimal levels in Daxing on Friday evening.",
    ]
  })
}

test "--help says that rows outside the period count toward alerts" {
  with_tool(
    () => expect run_command("--help").stdout
      .contains("rows outside the period count only toward alerts")
  )
}

test "a --from that's later than the latest row is refused, with alerts or without" {
  has_alerts = each(true, false)
  arguments = each("", "--only bulletin", "--only messages", "--skip-clean")
  with_tool(() => {
    write_districts(["Daxing"], [[("300", 24)]])
    if not has_alerts { write_file("setup", drafts.without_alerts().text()) }
    expect run_command("setup grid --from 2027-01-09T05:00 {arguments}").exit_code == 0
    expect run_command("setup grid --from 2027-01-09T06:00 {arguments}") == CommandResult {
      exit_code: 2,
      stderr: "smog: in the forecast, --from 2027-01-09T06:00 is later than the latest row, which is for 2027-01-09T05:00\n",
    }
  })
}

test "the districts that get no message are named in a last section" {
  with_tool(() => {
    write_districts(
      ["Daxing", "Haidian", "Shunyi", "Huairou", "Miyun", "Yanqing"],
      [
        [("100", 6), ("200", 18)],
        [("50", 24)],
        [("50", 12), ("100", 12)],
        [("20", 24)],
        [("20", 12), ("60", 12)],
        [("20", 24)],
      ],
    )
    north = Region { name: "the far north", districts: ["Huairou", "Miyun", "Yanqing"] }
    add_to_setup("places.regions", north)
    expect run_command("setup grid --skip-clean").stdout.lines() == [
      "== Bulletin ==",
      "Beijing smog bulletin, from Friday (8 January) morning through Friday (8 January) night.",
      "Pollution will be heavy in Daxing from Friday afternoon through Friday night.",
      "Yellow alert for Daxing from Friday afternoon through Friday night.",
      "Children, older people and anyone with heart or lung disease there should stay indoors.",
      "It will be low in Haidian from Friday morning through Friday night.",
      "It will be minimal in Huairou and Yanqing from Friday morning through Friday night.",
      "It will be light in Daxing on Friday morning.",
      "It will be low in Shunyi from Friday morning through Friday afternoon.",
      "It will be minimal in Miyun from Friday morning through Friday afternoon.",
      "It will build to light levels in Shunyi from Friday evening through Friday night.",
      "It will build to low levels in Miyun from Friday evening through Friday night.",
      "",
      "== Radio script ==",
      "Here is the smog forecast for Beijing. Expect heavy pollution in Daxing from Friday afternoon through Friday night. Yellow alert for Daxing from Friday afternoon through Friday night. If you're there, limit your time outdoors. In Haidian, it's low from Friday morning through Friday night. In Huairou and Yanqing, it's minimal from Friday morning through Friday night. In Daxing, it's light on Friday morning. In Shunyi, it's low from Friday morning through Friday afternoon. In Shunyi, it builds to light from Friday evening through Friday night. In Miyun, it builds to low from Friday evening through Friday night. That's the smog forecast.",
      "",
      "== District messages ==",
      "Daxing smog: heavy from Friday afternoon through Friday night. Yellow alert from Friday afternoon through Friday night. Limit time outdoors.",
      "Shunyi smog: light from Friday evening through Friday night. Level low from Friday morning through Friday afternoon.",
      "",
      "== Clean air, so no message ==",
      "the far north and Haidian",
    ]
  })
}

test "if no district gets a message, their section has no title either" {
  with_tool(() => {
    write_three_districts([[("50", 24)], [("20", 24)], [("20", 24)]])
    expect run_command("setup grid --skip-clean").stdout.lines() == [
      "== Bulletin ==",
      "Beijing smog bulletin, from Friday (8 January) morning through Friday (8 January) night.",
      "Pollution will be low in Daxing from Friday morning through Friday night.",
      "It will be minimal in Haidian and Miyun from Friday morning through Friday night.",
      "",
      "== Radio script ==",
      "Here is the smog forecast for Beijing. Expect low pollution in Daxing from Friday morning through Friday night. In Haidian and Miyun, it's minimal from Friday morning through Friday night. That's the smog forecast.",
      "",
      "== Clean air, so no message ==",
      "all districts",
    ]
  })
}

test "one hour that's worse than clean keeps a message" {
  with_tool(() => {
    write_three_districts([[("75", 24)], [("75", 8), ("75.1", 1), ("75", 15)], [("20", 24)]])
    expect run_command("setup grid --only messages --skip-clean") == CommandResult {
      stdout: "Haidian smog: light at times on Friday afternoon. Level low on Friday morning. Level low from Friday evening through Friday night.\n",
    }
  })
}

test "worse air outside the period keeps no message, and then nothing is printed" {
  with_tool(() => {
    write_districts(["Daxing", "Miyun"], [[("100", 24), ("50", 24)], [("20", 48)]])
    set_in_setup("hours", 24)
    expect run_command("setup grid --only messages --from 2027-01-09T06:00 --skip-clean")
      == CommandResult {}
  })
}

test "by default only the first band is clean, so low air keeps its messages" {
  with_tool(() => {
    write_districts(["Daxing", "Miyun"], [[("50", 24)], [("36", 24)]])
    remove_from_setup("clean_through")
    expect run_command("setup grid --skip-clean").stdout.lines() == [
      "== Bulletin ==",
      "Beijing smog bulletin, from Friday (8 January) morning through Friday (8 January) night.",
      "Pollution will be low in all districts from Friday morning through Friday night.",
      "",
      "== Radio script ==",
      "Here is the smog forecast for Beijing. Expect low pollution in all districts from Friday morning through Friday night. That's the smog forecast.",
      "",
      "== District messages ==",
      "Daxing smog: low from Friday morning through Friday night.",
      "Miyun smog: low from Friday morning through Friday night.",
    ]
  })
}

test "a message that's left out needs no room, and one that's kept still does" {
  with_tool(() => {
    write_districts(["Shijingshan", "Miyun"], [[("20", 24)], [("100", 24)]])
    set_in_setup("message.limit", 22)
    expect run_command("setup grid --only messages").exit_code == 1
    expect run_command("setup grid --only messages --skip-clean")
      == CommandResult { stdout: "Miyun: light at worst.\n" }
    expect run_command("setup grid --skip-clean").exit_code == 0
    set_in_setup("message.limit", 21)
    expect run_command("setup grid --skip-clean") == CommandResult {
      exit_code: 1,
      stderr: "smog: the message for Miyun needs at least 22 characters for what must be said, but its limit is 21\n",
    }
  })
}

test "a missing hour isn't clean, so it keeps a message" {
  with_tool(() => {
    write_three_districts([[("20", 23), ("NA", 1)], [("", 24)], [("20", 24)]])
    expect run_command("setup grid --only messages --skip-clean").stdout.lines() == [
      "Daxing smog: worst known is minimal, from Friday morning until 05:00 on Saturday. No forecast from 05:00 on Saturday until 06:00 on Saturday.",
      "Haidian smog: No forecast from Friday morning through Friday night.",
    ]
    expect run_command("setup grid --skip-clean").stdout.ends_with("no message ==\nMiyun\n")
  })
}

test "an alert keeps a message, even if the whole period is a clean dip in the smog" {
  with_tool(() => {
    write_districts(
      ["Daxing", "Miyun"],
      [[("300", 24), ("20", 2), ("300", 4)], [("300", 24), ("20", 3), ("300", 3)]],
    )
    set_in_setup("hours", 2)
    expect run_command("setup grid --only messages --from 2027-01-09T06:00 --skip-clean").stdout
      == "Daxing smog: minimal from Saturday morning until 08:00 on Saturday. Red alert from Saturday morning until 08:00 on Saturday. Stay indoors, windows shut.\n"
  })
}

test "a forecast that's cut off inside its last cell is refused" {
  arguments = each("", "--from 2027-01-08T06:00", "--from 2027-01-08T00:00")
  with_tool(() => {
    write_three_districts([[("20", 6)], [("20", 6)], [("20", 5), ("300", 1)]])
    grid = read_grid()
    write_file("grid", grid.trim_suffix("0\n"))
    expect run_command("setup grid --only radio {arguments}") == CommandResult {
      exit_code: 2,
      stderr: "smog: in the forecast, the file may be cut off: it needs a final line break\n",
    }
  })
}

test "damaged input is written or refused, and never crashes" (
  in_setup: Bool,
  position: u16,
  new_byte: u8?,
) {
  with_tool(() => {
    if in_setup {
      write_file("setup", damaged(beijing, position, new_byte))
    } else {
      write_file("grid", damaged(episode, position, new_byte))
    }

    ran = run_command("setup grid")
    expect ran.exit_code <= 2
    expect ran.stdout.is_empty() == (ran.exit_code != 0)
  })
}
