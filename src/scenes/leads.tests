// Examples of the lead, when room is short or hours are missing.
import server/scenarios { CommandResult, run_command, write_file }
import ../drafts
import ../main { with_tool }
import ./machine {
  add_to_setup, first_message, remove_from_setup, set_in_setup, write_districts,
  write_three_districts,
}

with scenarios

test "the shortest message still has the worst band" {
  with_tool(() => {
    write_file("setup", drafts.without_alerts().text())
    set_in_setup("message.limit", 29)
    expect first_message() == "Dongcheng: heavy at worst."
  })
}

test "a limit with no room for the worst band fails, and nothing is printed" {
  with_tool(() => {
    write_file("setup", drafts.without_alerts().text())
    set_in_setup("message.limit", 26)
    expect run_command("setup grid") == CommandResult {
      exit_code: 1,
      stderr: "smog: the message for Shijingshan needs at least 28 characters for what must be said, but its limit is 26\n",
    }
  })
}

test "a setup whose lead could never say where or when is refused" {
  with_tool(() => {
    remove_from_setup("bulletin.worst.0")
    expect run_command("setup grid --only bulletin") == CommandResult {
      exit_code: 2,
      stderr: "smog: in the setup, \"bulletin.worst\": needs a first wording that has \{when}\n",
    }
  })
}

test "a setup whose worst_known can't leave out its times is refused, even with no gaps" {
  product = each("bulletin", "radio", "message")
  with_tool(() => {
    set_in_setup("{product}.worst_known.1", `Worst known: {band}, {when}.`)
    expect run_command("setup grid") == CommandResult {
      exit_code: 2,
      stderr: "smog: in the setup, \"{product}.worst_known\": needs a wording that has no \{when}\n",
    }
  })
}

test "a lead has no times just if it's clean and they'd take in a missing hour" {
  with_tool(() => {
    write_three_districts([
      [("20", 1), ("", 46), ("20", 1)],
      [("60", 6), ("", 18), ("60", 24)],
      [("20", 6), ("", 42)],
    ])
    remove_from_setup("clean_through")
    set_in_setup("message.limit", 110)
    expect run_command("setup grid --only messages").stdout.lines() == [
      "Daxing smog: worst known is minimal. No forecast from 07:00 on Friday until 05:00 on Sunday.",
      "Haidian smog: worst known is low, from Friday morning through Saturday night. Forecast has gaps.",
      "Miyun: worst known is minimal, on Friday morning. No forecast from Friday afternoon through Saturday night.",
    ]
  })
}

test "details follow a lead that has no times, even if it has no places" {
  with_tool(() => {
    write_three_districts([[("60", 6), ("", 6), ("60", 12)], [("60", 24)], [("20", 24)]])
    expect run_command("setup grid").stdout.lines() == [
      "== Bulletin ==",
      "Beijing smog bulletin, from Friday (8 January) morning through Friday (8 January) night.",
      "Worst known pollution: low.",
      "There is no forecast for Daxing on Friday afternoon.",
      "It will be minimal in Miyun from Friday morning through Friday night.",
      "It will be low in Daxing on Friday morning.",
      "It will be low in Haidian from Friday morning through Friday night.",
      "It will be low in Daxing from Friday evening through Friday night.",
      "",
      "== Radio script ==",
      "Here is the smog forecast for Beijing. The worst that we know of is low pollution. We have no forecast for Daxing on Friday afternoon. In Miyun, it's minimal from Friday morning through Friday night. In Daxing, it's low on Friday morning. In Haidian, it's low from Friday morning through Friday night. In Daxing, it's low from Friday evening through Friday night. That's the smog forecast.",
      "",
      "== District messages ==",
      "Daxing smog: worst known is low. No forecast on Friday afternoon. Level low on Friday morning. Level low from Friday evening through Friday night.",
      "Haidian smog: low from Friday morning through Friday night.",
      "Miyun smog: minimal from Friday morning through Friday night.",
    ]
  })
}

test "a lead that has no times takes the first such wording that fits, or fails" {
  full = "where there is a forecast, and much of it is missing, the worst known is minimal."
  short = "where there is a forecast, the worst known is minimal."
  (limit, expected) = each(
    (108, CommandResult { stdout: "Daxing: {full} Forecast has gaps." }),
    (81, CommandResult { stdout: "Daxing: {short} Forecast has gaps." }),
    (
      80,
      CommandResult {
        exit_code: 1,
        stderr: "smog: the message for Daxing needs at least 81 characters for what must be said, but its limit is 80\n",
      },
    ),
  )
  with_tool(() => {
    write_three_districts([[("20", 1), ("", 4), ("20", 1)], [("20", 6)], [("20", 6)]])

    // The wording with times is now the shortest.
    set_in_setup("message.worst_known.1", full.replace("minimal", `{band}`))
    add_to_setup("message.worst_known", short.replace("minimal", `{band}`))
    set_in_setup("message.limit", limit)
    ran = run_command("setup grid --only messages")
    expect CommandResult { ..ran, stdout: ran.stdout.cut('\n').0 } == expected
  })
}

test "a message's opening doesn't put back the times that a clean lead left out" {
  with_tool(() => {
    write_three_districts([[("20", 1), ("", 46), ("20", 1)], [("20", 48)], [("20", 48)]])
    set_in_setup("message.opening.0", `{places}, {when}:`)
    expect run_command("setup grid --only messages").stdout.lines() == [
      "Daxing: worst known is minimal. No forecast from 07:00 on Friday until 05:00 on Sunday. Level minimal from Friday morning until 07:00 on Friday.",
      "Haidian, from Friday (8 January) morning through Saturday (9 January) night: minimal from Friday morning through Saturday night.",
      "Miyun, from Friday (8 January) morning through Saturday (9 January) night: minimal from Friday morning through Saturday night.",
    ]
  })
}

test "a message's opening has no times just if its lead is clean and any hour is missing" {
  timed = "Miyun, from Friday (8 January) morning through Friday (8 January) night:"
  (cell, opening, band) =
    each(("20", "Miyun:", "minimal"), ("75", "Miyun:", "low"), ("76", timed, "light"))
  with_tool(() => {
    write_districts(["Miyun"], [[("", 6), (cell, 10), ("", 8)]])
    set_in_setup("message.opening.0", `{places}, {when}:`)
    set_in_setup(
      "message.worst_known.0",
      `the worst air in the hours for which we have a forecast is {band}, {when}.`,
    )
    remove_from_setup("message.gaps.0")
    set_in_setup("message.limit", 120)
    expect first_message() == "{opening} worst known is {band}. Forecast has gaps."
  })
}
