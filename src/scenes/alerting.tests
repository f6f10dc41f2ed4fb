// Examples of alerts: when they are raised, how they are told, and which setups are refused.
import server/scenarios { CommandResult, run_command, write_file }
import ../alerts { Alert }
import ../drafts { Region }
import ../main { with_tool }
import ./machine {
  add_to_setup, drop_empty_rows, first_message, read_grid, remove_from_setup, script_within,
  set_in_setup, write_districts, write_three_districts,
}

with scenarios

// Fangshan and Daxing have 24 severe hours, and Tongzhou has 23. Haidian has 12 heavy ones, and
// Miyun has 11.
fn write_three_alerts() {
  write_districts(
    ["Fangshan", "Daxing", "Tongzhou", "Haidian", "Miyun"],
    [
      [("60", 6), ("200", 6), ("300", 24), ("200", 4), ("20", 8)],
      [("60", 6), ("200", 6), ("300", 24), ("20", 12)],
      [("60", 12), ("200", 1), ("300", 23), ("20", 12)],
      [("60", 14), ("200", 12), ("20", 22)],
      [("60", 16), ("200", 11), ("20", 21)],
    ],
  )
  south = Region { name: "the south", districts: ["Fangshan", "Daxing", "Tongzhou"] }
  add_to_setup("places.regions", south)
}

test "alerts follow the lead, highest first, each with its advice" {
  with_tool(() => {
    write_three_alerts()
    expect run_command("setup grid").stdout.lines() == [
      "== Bulletin ==",
      "Beijing smog bulletin, from Friday (8 January) morning through Saturday (9 January) night.",
      "Pollution will be severe in the south from Friday evening through Saturday afternoon.",
      "Red alert for Fangshan and Daxing from Friday afternoon through Saturday evening.",
      "Everyone there should stay indoors and keep the windows shut.",
      "Orange alert for Tongzhou from Friday evening through Saturday afternoon.",
      "Everyone there should avoid exercise outdoors, and wear a mask outside.",
      "Yellow alert for Haidian from Friday evening through Saturday morning.",
      "Children, older people and anyone with heart or lung disease there should stay indoors.",
      "It will be low in the south and Haidian on Friday morning.",
      "It will be low in Miyun from Friday morning through Friday evening.",
      "It will build to heavy levels in Fangshan and Daxing on Friday afternoon.",
      "It will build to heavy levels in Haidian and Miyun from Friday evening through Saturday morning.",
      "It will have eased to minimal levels in Daxing, Tongzhou, Haidian and Miyun from Saturday evening through Saturday night.",
      "It will have eased to heavy levels in Fangshan on Saturday evening.",
      "It will have eased to minimal levels in Fangshan on Saturday night.",
      "",
      "== Radio script ==",
      "Here is the smog forecast for Beijing. Expect severe pollution in the south from Friday evening through Saturday afternoon. Red alert for Fangshan and Daxing from Friday afternoon through Saturday evening. If you're there, stay indoors with the windows shut. Orange alert for Tongzhou from Friday evening through Saturday afternoon. If you're there, wear a mask outside. Yellow alert for Haidian from Friday evening through Saturday morning. If you're there, limit your time outdoors. In Haidian and Miyun, it builds to heavy from Friday evening through Saturday morning. That's the smog forecast.",
      "",
      "== District messages ==",
      "Fangshan smog: severe from Friday evening through Saturday afternoon. Red alert from Friday afternoon through Saturday evening. Stay indoors, windows shut.",
      "Daxing smog: severe from Friday evening through Saturday afternoon. Red alert from Friday afternoon through Saturday afternoon. Stay indoors, windows shut.",
      "Tongzhou smog: severe from Friday evening through Saturday afternoon. Orange alert from Friday evening through Saturday afternoon. Wear a mask outside.",
      "Haidian smog: heavy from Friday evening through Saturday morning. Yellow alert from Friday evening through Saturday morning. Limit time outdoors.",
      "Miyun smog: heavy from Friday night through Saturday morning. Down to minimal from Saturday afternoon through Saturday night.",
    ]
  })
}

test "an alert stands where the lead would, if the last known hours are smog before the period" {
  with_tool(() => {
    write_districts(["Daxing"], [[("300", 25), ("", 48)]])
    set_in_setup("hours", 48)
    expect first_message("--from 2027-01-11T06:00")
      == "Daxing smog: Red alert from Monday morning through Tuesday night. Stay indoors, windows shut. No forecast from Monday morning through Tuesday night."
  })
}

test "room goes to the highest alert first, and no detail follows a short one" {
  with_tool(() => {
    write_three_alerts()
    expect script_within(345)
      == "Expect severe pollution in the south from Friday evening through Saturday afternoon. Red alert for Fangshan and Daxing from Friday afternoon through Saturday evening. Stay indoors. Orange alert in some districts. Wear a mask. Yellow alert in some districts. Limit time outdoors."
  })
}

test "a detail that would fit is left out if an alert isn't in its first wording" {
  with_tool(() => {
    write_districts(["Daxing"], [[("200", 12), ("20", 4)]])
    set_in_setup(
      "message.alert.0",
      `The city's government has declared a {alert} alert, in force {when}.`,
    )
    expect first_message()
      == "Daxing smog: heavy from Friday morning through Friday afternoon. Yellow alert. Limit time outdoors."
  })
}

test "room goes to the lead, the alerts, the notice, the advice, the opening and the closing" {
  // Each sentence is here in the order that it's told, with its turn for room and its two wordings.
  sentences: List<(Int, Text, Text)> = [
    (6, "Here is the smog forecast for Beijing.", "Now the smog forecast."),
    (
      0,
      "The worst that we know of is severe pollution in Daxing, at times from Friday morning through Friday night.",
      "The worst that we know of is severe pollution.",
    ),
    (
      1,
      "Red alert for Daxing from Friday morning through Friday night.",
      "Red alert in some districts.",
    ),
    (4, "If you're there, stay indoors with the windows shut.", "Stay indoors."),
    (
      2,
      "Yellow alert for Haidian from Friday morning through Friday night.",
      "Yellow alert in some districts.",
    ),
    (5, "If you're there, limit your time outdoors.", "Limit time outdoors."),
    (3, "We're missing some hours for Haidian and Miyun.", "We're missing some hours."),
    (7, "That's the smog forecast.", "That's all."),
  ]

  least = sentences.sum(sentence => sentence.2.size + 1) - 1
  with_tool(
    () => for slack in 0..=sentences.sum(sentence => sentence.1.size - sentence.2.size) {
      var room = slack, told = sentences.map(sentence => sentence.2)
      for turn in 0..sentences.size {
        at = sentences.find_where(sentence => sentence.0 == turn) else panic("each has a turn")
        extra = sentences[at].1.size - sentences[at].2.size
        if extra <= room {
          room -= extra
          told[at] = sentences[at].1
        }
      }

      write_three_districts([
        [("300", 24)],
        [("200", 23), ("", 1)],
        [("", 1), ("200", 11), ("20", 12)],
      ])
      add_to_setup("radio.closing", "That's all.")
      set_in_setup("radio.limit", least + slack)
      expect run_command("setup grid --only radio").stdout == "{told.join(" ")}\n"
    }
  )
}

test "the shortest message still has its alert and advice, or else it fails" {
  with_tool(() => {
    write_districts(["Daxing"], [[("60", 6), ("200", 6), ("300", 24), ("20", 12)]])
    set_in_setup("message.limit", 49)
    expect first_message() == "Daxing: severe at worst. Red alert. Stay indoors."
    set_in_setup("message.limit", 48)
    expect run_command("setup grid --only messages") == CommandResult {
      exit_code: 1,
      stderr: "smog: the message for Daxing needs at least 49 characters for what must be said, but its limit is 48\n",
    }
  })
}

test "a short dip or missing hours neither end a stretch nor count toward it" {
  with_tool(() => {
    write_districts(
      ["Daxing", "Fangshan", "Tongzhou", "Haidian", "Shunyi", "Pinggu", "Miyun"],
      [
        [("200", 10), ("60", 2), ("200", 14), ("20", 22)],
        [("200", 10), ("60", 2), ("200", 12), ("20", 24)],
        [("200", 10), ("60", 3), ("200", 11), ("20", 24)],
        [("200", 6), ("60", 2), ("", 1), ("60", 2), ("200", 6), ("20", 31)],
        [("60", 6), ("200", 12), ("", 30)],
        [("200", 6), ("", 12), ("200", 5), ("20", 25)],
        [("200", 12), ("20", 6), ("200", 24), ("20", 6)],
      ],
    )
    set_in_setup("message.limit", 200)
    expect run_command("setup grid --only messages").stdout.lines() == [
      "Daxing smog: heavy from Friday morning through Saturday morning. Orange alert from Friday morning through Saturday morning. Wear a mask outside.",
      "Fangshan smog: heavy from Friday morning through Friday night. Yellow alert from Friday morning through Friday night. Limit time outdoors. Down to minimal from Saturday morning through Saturday night.",
      "Tongzhou smog: heavy at times from Friday morning through Friday night. Down to minimal from Saturday morning through Saturday night.",
      "Haidian: worst known is heavy, from Friday morning through Friday night. Yellow alert from Friday morning through Friday night. Go out less. No forecast from 14:00 on Friday until 15:00 on Friday.",
      "Shunyi smog: worst known is heavy, from Friday afternoon until 00:00 on Saturday. Yellow alert from Friday afternoon through Saturday night. Limit time outdoors. Forecast has gaps.",
      "Pinggu smog: worst known is heavy, from Friday morning through Friday night. No forecast from Friday afternoon until 00:00 on Saturday. Down to minimal from Saturday morning through Saturday night.",
      "Miyun smog: heavy at times from Friday morning through Saturday night. Orange alert from Friday morning through Saturday night. Wear a mask outside. Down to minimal on Friday evening.",
    ]
  })
}

test "rows outside the period count toward a stretch that's in it" {
  with_tool(() => {
    write_districts(
      ["Fangshan", "Daxing", "Tongzhou", "Haidian", "Miyun"],
      [
        [("300", 24), ("200", 6), ("20", 42)],
        [("200", 30), ("20", 42)],
        [("300", 24), ("20", 48)],
        [("60", 42), ("200", 24), ("20", 6)],
        [("60", 48), ("200", 24)],
      ],
    )
    set_in_setup("hours", 24)
    expect run_command("setup grid --only messages --from 2027-01-09T06:00").stdout.lines() == [
      "Fangshan smog: heavy on Saturday morning. Orange alert on Saturday morning. Wear a mask outside. Down to minimal from Saturday afternoon through Saturday night.",
      "Daxing smog: heavy on Saturday morning. Orange alert on Saturday morning. Wear a mask outside. Down to minimal from Saturday afternoon through Saturday night.",
      "Tongzhou smog: minimal from Saturday morning through Saturday night.",
      "Haidian smog: heavy on Saturday night. Orange alert on Saturday night. Wear a mask outside. Level low from Saturday morning through Saturday evening.",
      "Miyun smog: low from Saturday morning through Saturday night.",
    ]
  })
}

test "month-old smog raises no alert on a clean day" {
  (cell, has_empty_rows) = each(("", false), ("", true), ("NA", true))
  with_tool(() => {
    write_districts(["Daxing"], [[("300", 24), (cell, 721), ("20", 23)]])
    if not has_empty_rows { drop_empty_rows() }
    set_in_setup("hours", 24)
    expect first_message("--from 2027-02-08T06:00")
      == "Daxing smog: worst known is minimal, from 07:00 on Monday through Monday night. No forecast from Monday morning until 07:00 on Monday."
  })
}

test "old smog raises no alert for a period that's all missing" {
  with_tool(() => {
    write_districts(["Daxing"], [[("300", 48)]])
    grid = read_grid()
    write_file("grid", "{grid}9997-01-03T06:00,\n")
    expect first_message("--from 9997-01-03T06:00")
      == "Daxing smog: No forecast from Friday morning through Saturday night."
  })
}

test "missing hours in the period never count toward a long gap" {
  with_tool(() => {
    write_districts(["Daxing"], [[("300", 12), ("", 47 + 60 + 47), ("300", 12)]])
    set_in_setup("hours", 60)
    expect first_message("--from 2027-01-10T17:00").starts_with("Daxing smog: Red alert from")
  })
}

test "smog counts across 47 missing hours on each side of the period, but not across 48" {
  with_tool(() => {
    write_districts(
      ["Daxing", "Miyun", "Pinggu", "Shunyi"],
      [
        [("300", 24), ("", 48), ("300", 6), ("", 72)],
        [("300", 25), ("", 47), ("300", 6), ("", 72)],
        [("", 72), ("300", 6), ("", 48), ("300", 24)],
        [("", 72), ("300", 6), ("", 47), ("300", 25)],
      ],
    )
    drop_empty_rows()
    set_in_setup("hours", 6)
    expect run_command("setup grid --only messages --from 2027-01-11T06:00").stdout.lines() == [
      "Daxing smog: severe on Monday morning.",
      "Miyun smog: severe on Monday morning. Red alert on Monday morning. Stay indoors, windows shut.",
      "Pinggu smog: severe on Monday morning.",
      "Shunyi smog: severe on Monday morning. Red alert on Monday morning. Stay indoors, windows shut.",
    ]
  })
}

test "a faulty alert is refused, even if the air is clean and its text isn't asked for" {
  command = "setup grid --only messages {each("", "--skip-clean")}"
  with_tool(() => {
    write_districts(["Daxing"], [[("20", 48)]])
    remove_from_setup("radio.advice.Orange")
    expect run_command(command) == CommandResult {
      exit_code: 2,
      stderr: "smog: in the setup, \"radio.advice\": needs a wording for \"Orange\"\n",
    }

    write_districts(["Daxing"], [[("20", 48)]])
    set_in_setup("alerts.0.band", "low")
    expect run_command(command) == CommandResult {
      exit_code: 2,
      stderr: "smog: in the setup, \"alerts[0].band\": \"low\" is clean\n",
    }
  })
}

test "alerts that are listed highest first are refused" {
  with_tool(() => {
    write_districts(["Daxing"], [[("300", 48)]])
    set_in_setup("alerts", [
      Alert { name: "Red", band: "severe", hours: 24 },
      Alert { name: "Orange", band: "heavy", hours: 24 },
      Alert { name: "Yellow", band: "heavy", hours: 12 },
    ])
    expect run_command("setup grid --only messages") == CommandResult {
      exit_code: 2,
      stderr: "smog: in the setup, \"alerts[0]\": \"Red\" could never be raised, since a later alert has the same or a milder band, and the same or fewer hours; alerts go lowest first\n",
    }
  })
}

test "a later alert may have a milder band with more hours, or a worse one with fewer" {
  with_tool(() => {
    write_districts(
      ["Daxing", "Miyun", "Pinggu"],
      [[("300", 48)], [("300", 6), ("20", 42)], [("200", 12), ("20", 36)]],
    )
    set_in_setup("alerts", [
      Alert { name: "Yellow", band: "heavy", hours: 12 },
      Alert { name: "Orange", band: "severe", hours: 6 },
      Alert { name: "Red", band: "heavy", hours: 48 },
    ])
    expect run_command("setup grid --only messages").stdout.lines() == [
      "Daxing smog: severe from Friday morning through Saturday night. Red alert from Friday morning through Saturday night. Stay indoors, windows shut.",
      "Miyun smog: severe on Friday morning. Orange alert on Friday morning. Wear a mask outside. Down to minimal from Friday afternoon through Saturday night.",
      "Pinggu smog: heavy from Friday morning through Friday afternoon. Yellow alert from Friday morning through Friday afternoon. Limit time outdoors.",
    ]
  })
}

test "an alert's hours have no upper limit" {
  with_tool(() => {
    write_districts(["Daxing"], [[("300", 24)]])
    set_in_setup("alerts.2.hours", each(2400, 1_000_000_000))
    expect run_command("setup grid --only messages") == CommandResult {
      stdout: "Daxing smog: severe from Friday morning through Friday night. Orange alert from Friday morning through Friday night. Wear a mask outside.\n",
    }
  })
}
