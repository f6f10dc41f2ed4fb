// These tests run the real main on a simulated machine, and cover its files and options. Those in
// scenes/ do the same for what the texts say.
import server/scenarios { CommandResult, run_command, write_file }
import ./drafts { Region, beijing }
import ./template { Name }
import ./scenes/machine {
  Runs, first_message, read_grid, set_in_setup, write_districts, write_grid, write_setup,
  write_three_districts,
}

with scenarios

const readme: Str = embed "../README.md"
const small_setup: Str = embed "../examples/small.json"
const small_grid: Str = embed "../examples/small.csv"
const episode: Str = embed "../examples/episode.csv"
const episode_texts: Str = embed "../examples/episode.txt"
const chinese_episode: Str = embed "../examples/episode-zh.csv"

// The machine starts with Beijing's example, in the files "setup" and "grid".
pub fn with_tool(scene: fn()) {
  scenarios.run(main, autostart: false, files: [("setup", beijing), ("grid", episode)], scene)
}

// Changes one byte of a valid input, or cuts the input off there.
fn damaged(text: Str, position: u16, new_byte: u8?) -> List<u8> {
  var bytes = copy text.bytes
  at = Int(position) % bytes.size
  if new_byte is some(byte) { bytes[at] = byte } else { bytes.truncate(at) }
  bytes
}

test "README.md shows the small example's whole grid, and all that's printed for it" {
  with_tool(() => {
    write_file("setup", small_setup)
    write_file("grid", small_grid)
    [_, grid, _, _, _, printed, ..] =
      readme.split_text("```\n").list() else panic("it has three blocks")
    expect grid == small_grid
    expect run_command("setup grid") == CommandResult { stdout: printed }
  })
}

test "the example is written as examples/episode.txt shows" {
  with_tool(() => expect run_command("setup grid") == CommandResult { stdout: episode_texts })
}

test "--only prints one kind of text, with no title" {
  with_tool(() => {
    [bulletin, radio, messages] = ["bulletin", "radio", "messages"].map(
      name => run_command("setup grid --only {name}").stdout
    ) else panic("there are three")
    expect episode_texts
      == "== Bulletin ==\n{bulletin}\n== Radio script ==\n{radio}\n== District messages ==\n{messages}"
  })
}

test "every word comes from the setup, so the texts can be in Chinese" {
  with_tool(() => {
    write_file("setup", drafts.beijing_in_chinese)
    write_file("grid", chinese_episode)
    expect run_command("setup grid --only bulletin").stdout.lines()[..7] == [
      "北京市空气质量预报（1月8日上午至1月9日夜间）",
      "已有预报中最差为严重污染，出现在南部周五傍晚至周六下午。",
      "周五下午至周六下午，南部空气重污染橙色预警。",
      "当地居民应避免户外运动，外出请戴口罩。",
      "周五傍晚至周六下午，城六区空气重污染黄色预警。",
      "当地儿童、老年人和心肺疾病患者应留在室内。",
      "周六10时至周六13时，延庆暂无预报。",
    ]
    expect not run_command("setup grid --only messages").stdout.bytes.any(byte => byte.is_letter())
  })
}

test "a limit counts Chinese characters, so a longer name can cost a detail" {
  names: List<Name> = ["大兴", "石景山"]
  with_tool(() => {
    write_grid(names, List.filled(2, [("300", 6), ("20", 10)]))
    write_file("setup", drafts.beijing_in_chinese)
    set_in_setup("hours", 16)
    set_in_setup("places.districts", names)
    set_in_setup("places.regions", List<Region>())
    set_in_setup("message.limit", 38)
    expect run_command("setup grid --only messages").stdout.lines() == [
      "【大兴空气】预计周五上午，空气质量为严重污染。周五下午至周五傍晚，好转至优。",
      "【石景山空气】预计周五上午，空气质量为严重污染。",
    ]
  })
}

test "days have their dates in a period of eight, which may take in a new year" {
  with_tool(() => {
    column: Runs = [("20", 7 * 24), ("200", 6), ("20", 18)]
    write_setup(["Daxing"], hours: 8 * 24)
    write_grid(["Daxing"], [column], from: "2027-12-29T06:00")
    expect run_command("setup grid --only bulletin").stdout.lines() == [
      "Beijing smog bulletin, from Wednesday (29 December) morning through Wednesday (5 January) night.",
      "Pollution will be heavy in Daxing on Wednesday (5 January) morning.",
      "It will be minimal in Daxing from Wednesday (29 December) morning through Tuesday (4 January) night.",
      "It will have eased to minimal levels in Daxing from Wednesday (5 January) afternoon through Wednesday (5 January) night.",
    ]
  })
}

test "a region is named only if it's whole, and replaces two districts or more" {
  names = setup.parse(beijing).places.districts
  columns: List<Runs> = names.map(name => [
    (if name is "Tongzhou" | "Changping" | "Mentougou" { "20" } else { "200" }, 6),
  ])
  with_tool(() => {
    write_grid(names, columns)
    set_in_setup("hours", 6)
    expect run_command("setup grid --only bulletin").stdout.lines() == [
      "Beijing smog bulletin, on Friday (8 January) morning.",
      "Pollution will be heavy in the urban districts, the northeast, Fangshan, Daxing and Yanqing on Friday morning.",
      "It will be minimal in Tongzhou, Changping and Mentougou on Friday morning.",
    ]
  })
}

test "an untidy grid is read, and its marks, absent row and absent column are told as missing" {
  rows = [
    "time, Miyun ,Daxing",
    "2027-01-08T11:00,115.0,200",
    "2027-01-08 06:00,100,200",
    "2027-01-08T07:00,100,200",
    "2027-01-08T10:00,100,-999.0",
    "2027-01-08T08:00, NA ,200",
  ]

  with_tool(() => {
    write_setup(["Daxing", "Miyun", "Pinggu"], hours: 6)
    write_file("grid", "{rows.join("\r\n")}\r\n")
    expect run_command("setup grid --only messages").stdout.lines() == [
      "Daxing smog: worst known is heavy, on Friday morning. No forecast from 09:00 on Friday until 11:00 on Friday.",
      "Miyun smog: worst known is light, on Friday morning. No forecast from 08:00 on Friday until 10:00 on Friday.",
      "Pinggu smog: No forecast on Friday morning.",
    ]
  })
}

test "a negative number that isn't one of the marks is refused" {
  with_tool(() => {
    write_districts(["Daxing"], [[("200", 2), ("-99", 1), ("200", 3)]])
    expect run_command("setup grid") == CommandResult {
      exit_code: 2,
      stderr: "smog: in the forecast, line 4: Daxing has \"-99\", which isn't a number from 0 up, or a mark for missing\n",
    }
  })
}

test "without --from, a row past the period's end is refused" {
  with_tool(() => {
    write_districts(["Daxing"], [[("20", 6), ("300", 1)]])
    set_in_setup("hours", 6)
    expect run_command("setup grid") == CommandResult {
      exit_code: 2,
      stderr: "smog: in the forecast, line 8: 2027-01-08T12:00 is past the 6 hours from 2027-01-08T06:00; to cover only some rows, use --from\n",
    }
  })
}

test "hours past the last row are missing, and not clean" {
  with_tool(() => {
    expect first_message("--from 2027-01-09T22:00")
      == "Dongcheng smog: worst known is minimal, on Saturday night. No forecast from Sunday morning through Monday evening."
    write_file("grid", episode + "2027-02-01T06:00{",".repeat(16)}\n")
    expect first_message("--from 2027-02-01T06:00")
      == "Dongcheng smog: No forecast from Monday morning through Tuesday night."
  })
}

test "a year can be told from the earliest hour that's read, and from the latest" {
  with_tool(() => {
    set_in_setup("hours", 8760)
    expect first_message("--from 0001-01-01T00:00")
      == "Dongcheng smog: No forecast from 00:00 on Monday (1 January) until 00:00 on Tuesday (1 January)."
    write_file("grid", episode + "9997-12-31T23:00{",".repeat(16)}\n")
    expect first_message("--from 9997-12-31T23:00")
      == "Dongcheng smog: No forecast from 23:00 on Wednesday (31 December) until 23:00 on Thursday (31 December)."
  })
}

test "bad input exits with 2, and says where it is" {
  with_tool(() => {
    write_file("bad", "time,Haidian\n2027-01-08T06:00,-1\n")
    expect run_command("setup bad") == CommandResult {
      exit_code: 2,
      stderr: "smog: in the forecast, line 2: Haidian has \"-1\", which isn't a number from 0 up, or a mark for missing\n",
    }

    expect run_command("setup x")
      == CommandResult { exit_code: 2, stderr: "smog: x: no such file or folder\n" }
    swapped = run_command("grid setup")
    expect swapped.exit_code == 2 and swapped.stderr.starts_with("smog: in the setup, ")
    expect run_command("setup grid --from tomorrow").exit_code == 2
  })
}

test "--help says that rows outside the period count toward alerts" {
  with_tool(
    () => expect run_command("--help").stdout
      .contains("rows outside the period count only toward alerts")
  )
}

test "a --from that's later than the latest row is refused, with alerts or without" {
  has_alerts = each(true, false)
  arguments = each("", "--only bulletin", "--only messages", "--skip-clean")
  with_tool(() => {
    write_districts(["Daxing"], [[("300", 24)]])
    if not has_alerts { write_file("setup", drafts.without_alerts().text()) }
    expect run_command("setup grid --from 2027-01-09T05:00 {arguments}").exit_code == 0
    expect run_command("setup grid --from 2027-01-09T06:00 {arguments}") == CommandResult {
      exit_code: 2,
      stderr: "smog: in the forecast, --from 2027-01-09T06:00 is later than the latest row, which is for 2027-01-09T05:00\n",
    }
  })
}

test "a forecast that's cut off inside its last cell is refused" {
  arguments = each("", "--from 2027-01-08T06:00", "--from 2027-01-08T00:00")
  with_tool(() => {
    write_three_districts([[("20", 6)], [("20", 6)], [("20", 5), ("300", 1)]])
    grid = read_grid()
    write_file("grid", grid.trim_suffix("0\n"))
    expect run_command("setup grid --only radio {arguments}") == CommandResult {
      exit_code: 2,
      stderr: "smog: in the forecast, the file may be cut off: it needs a final line break\n",
    }
  })
}

test "damaged input is written or refused, and never crashes" (
  in_setup: Bool,
  position: u16,
  new_byte: u8?,
) {
  with_tool(() => {
    if in_setup {
      write_file("setup", damaged(beijing, position, new_byte))
    } else {
      write_file("grid", damaged(episode, position, new_byte))
    }

    ran = run_command("setup grid")
    expect ran.exit_code <= 2
    expect ran.stdout.is_empty() == (ran.exit_code != 0)
  })
}
