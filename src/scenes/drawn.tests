// Runs the command on drawn setups and forecasts, and checks its words against the numbers.
import random
import server/scenarios { CommandResult, run_command, write_file }
import ../alert_model
import ../listener { Heard }
import ../made_up { Case, Grid, Limits }
import ../main { with_tool }

with scenarios

type Limit = Int where 31 <= it <= 900  // "radio|;worst_known|3;gaps|;end|" takes 31 characters.
type Tolerance = Int where 0 <= it <= 12
type Slack = Int where 0 <= it <= 600

const roomy = Limits { bulletin: 100_000, radio: 100_000, message: 100_000 }

data Texts { bulletin: Text, radio: Text, messages: List<Text> }

fn texts_for(case: Case, grid: Grid, limits: Limits) -> Texts {
  write_file("setup", case.setup(limits))
  write_file("grid", grid.csv)
  ran = run_command("setup grid {grid.arguments}")
  expect ran.exit_code == 0 and ran.stderr == ""
  [bulletin, radio, messages] = ran.stdout.split_text("\n\n").map(part => part.cut('\n').1 else "")
    else panic("there are three")
  Texts { bulletin, radio, messages: messages.lines().map(line => "{line}") }
}

fn check_texts(case: Case, texts: Texts, limits: Limits) {
  listener.check_text(case, "bulletin", case.districts, texts.bulletin, limits.bulletin)
  listener.check_text(case, "radio", case.districts, texts.radio, limits.radio)
  expect texts.messages.size == case.districts.size
  for at, text in texts.messages {
    listener.check_text(case, "message", case.districts[at..at + 1], text, limits.message)
  }
}

// At each of these lengths, checks each text that tells of a district against its story, which is
// its own message with room for everything.
fn check_against_stories(
  case: Case,
  grid: Grid,
  lengths: [Limits],
  check: fn(Case, [Heard], u8, [Heard]),
) {
  exact = Case { ..case, similar_hours: 0 }
  stories = texts_for(exact, grid, roomy).messages.map(text => listener.hear_all(case, text))
  for limits in lengths {
    texts = texts_for(case, grid, limits)
    for at, district in case.districts.bytes {
      for text in [texts.bulletin, texts.radio, texts.messages[at]] {
        check(case, listener.hear_all(case, text), district, stories[at])
      }
    }
  }
}

fn least_limits(case: Case) -> Limits {
  messages =
    case.districts.bytes.map(district => listener.barest_text(case, "message", "{Char(district)}"))
  Limits {
    bulletin: listener.barest_text(case, "bulletin", case.districts).size,
    radio: listener.barest_text(case, "radio", case.districts).size,
    message: messages.map(text => text.size).max() else panic("there's a district"),
  }
}

fn tight_limits(case: Case, slack: Slack) -> Limits {
  least = least_limits(case)
  Limits {
    bulletin: least.bulletin + slack,
    radio: least.radio + slack / 2,
    message: least.message + slack / 4,
  }
}

test "every sentence is true of the numbers, at any length" (
  seed: u64,
  grid_seed: u64,
  bulletin: Limit,
  radio: Limit,
  message: Limit,
  similar_hours: Tolerance,
) {
  case = Case { ..made_up.case(seed), similar_hours }
  with_tool(() => {
    limits = Limits { bulletin, radio, message }
    check_texts(case, texts_for(case, case.grid(grid_seed), limits), limits)
  })
}

test "at any length, a text has just its districts' alerts, and each one's advice" (
  seed: u64,
  grid_seed: u64,
  slack: Slack,
) {
  case = made_up.case_with_alerts(seed)
  with_tool(
    () => for limits in [tight_limits(case, slack), roomy] {
      check_texts(case, texts_for(case, case.grid(grid_seed), limits), limits)
    }
  )
}

test "alerts go by just the hours on the near side of any long gap" (seed: u64, grid_seed: u64) {
  case = made_up.case_with_long_gaps(seed)
  with_tool(() => check_texts(case, texts_for(case, case.grid(grid_seed), roomy), roomy))
}

test "a setup is accepted just if each of its alerts can be raised" (seed: u64) {
  var rng = random.new(seed)
  alerts = made_up.any_alerts(edit rng, worst_clean: 0, most_hours: 4)
  cases = List.filled_by(alerts.size, name => made_up.least_smog(alerts, name))
  first_lost = List
    .filled_by(alerts.size, name => alert_model.alerts(cases[name], "A")[0].name == name)
    .find(false)
  with_tool(
    () => for name, case in cases {
      grid = case.grid(seed)
      write_file("setup", case.setup(roomy))
      write_file("grid", grid.csv)
      ran = run_command("setup grid --only messages {grid.arguments}")
      if first_lost is some(lost) {
        expect ran.exit_code == 2 and ran.stderr.contains("\"{lost}\" could never be raised")
      } else {
        expect ran.stdout.contains(";alert|{name}|")
      }
    }
  )
}

test "with room for everything, alerts change no other sentence" (seed: u64) {
  case = made_up.case_with_alerts(seed)
  with_tool(() => {
    [alerted, plain] = [case, Case { ..case, alerts: [] }].map(version => {
      texts = texts_for(version, case.grid(seed), roomy)
      ([texts.bulletin, texts.radio] + texts.messages).flat_map(
        text => listener.hear_all(case, text)
      )
    }) else panic("there are two")

    expect alerted.filter(heard => heard.kind is not "alert" | "full_advice") == plain
  })
}

test "a limit is refused only if it has no room for what must be said" (seed: u64) {
  case = each(made_up.case(seed), made_up.case_with_alerts(seed))
  grid = case.grid(seed)
  bulletin = listener.barest_text(case, "bulletin", case.districts)
  radio = listener.barest_text(case, "radio", case.districts)
  least = least_limits(case)
  with_tool(() => {
    texts = texts_for(case, grid, least)
    expect texts.bulletin == bulletin and texts.radio == radio
    for (needed, limits) in [
      (least.bulletin, Limits { ..least, bulletin: least.bulletin - 1 }),
      (least.radio, Limits { ..least, radio: least.radio - 1 }),
      (least.message, Limits { ..least, message: least.message - 1 }),
    ] {
      write_file("setup", case.setup(limits))
      ran = run_command("setup grid {grid.arguments}")
      expect ran.exit_code == 1 and ran.stdout == ""
      expect ran.stderr.contains("needs at least {needed} characters")
    }
  })
}

test "with room for everything and only exact merges, every hour is told" (seed: u64) {
  case = Case { ..made_up.case(seed), similar_hours: 0 }
  with_tool(() => {
    said = listener.hear_all(case, texts_for(case, case.grid(seed), roomy).bulletin)[1..]
    for district in case.districts.bytes {
      for at, band in case.bands(district) {
        expect said.any(
          heard => heard.covers(district, at)
            and heard.kind != "gaps"
            and heard.band >= band
            and (band == -1) == (heard.band == -1)
        )
      }
    }
  })
}

test "with room for everything, each hour of a district's worst air is told, however it's merged" (
  seed: u64,
  similar_hours: Tolerance,
) {
  case = Case { ..made_up.case(seed), similar_hours }
  with_tool(() => {
    said = listener.hear_all(case, texts_for(case, case.grid(seed), roomy).bulletin)
    for district in case.districts.bytes {
      bands = case.bands(district)
      for at, band in bands {
        if band >= 0 and band == bands.max() {
          expect said.any(heard => heard.band == band and heard.covers(district, at))
        }
      }
    }
  })
}

test "with room for everything, each hour of a spell that isn't clean is told, however it's merged" (
  seed: u64,
  similar_hours: Tolerance,
) {
  case = Case { ..made_up.case(seed), similar_hours }
  with_tool(() => {
    texts = texts_for(case, case.grid(seed), roomy)
    said = listener.hear_all(case, texts.bulletin)
    for at, district in case.districts.bytes {
      for spell in listener.spells_in(case, texts.messages[at]) {
        if spell.band <= case.worst_clean { continue }
        for hour in spell.start..spell.end {
          expect said.any(heard => heard.band == spell.band and heard.covers(district, hour))
        }
      }
    }
  })
}

test "no detail carries bad air on into a district's later clean spell, however it's merged" (
  seed: u64,
  similar_hours: Tolerance,
) {
  case = Case { ..made_up.case(seed), similar_hours }
  with_tool(() => {
    texts = texts_for(case, case.grid(seed), roomy)
    said = listener.hear_all(case, texts.bulletin)
    for at, district in case.districts.bytes {
      listener.check_stops(case, said, district, listener.spells_in(case, texts.messages[at]))
    }
  })
}

test "with room for everything, only a clean lead over a missing hour has no times" (seed: u64) {
  case = made_up.case(seed)
  with_tool(() => {
    texts = texts_for(case, case.grid(seed), roomy)
    for text in [texts.bulletin, texts.radio] + texts.messages {
      [opening, lead, ..] = listener.hear_all(case, text) else panic("a text has two sentences")
      expect lead.is_short() == listener.is_untimed(case, opening.districts)
      expect opening.is_short()
        == (opening.kind == "message" and listener.is_clean_with_gaps(case, opening.districts))
    }
  })
}

test "at any length, a text with a fall has each later peak there that isn't clean" (
  seed: u64,
  similar_hours: Tolerance,
) {
  case = Case { ..made_up.case(seed), similar_hours }
  lengths =
    [200, 300, 450].map(limit => Limits { bulletin: limit, radio: 2 * limit, message: limit })
  with_tool(() => check_against_stories(case, case.grid(seed), lengths, listener.check_returns))
}

test "at any length, a text with a detail on clean air has each peak that isn't clean" (
  seed: u64,
  similar_hours: Tolerance,
) {
  // Of the four bands, these leave one or two that are neither clean nor the worst.
  case = Case { ..made_up.case(seed), similar_hours, worst_clean: each(0, 1) }
  lengths = [150, 250, 350, 450, 550].map(limit => Limits {
    bulletin: limit,
    radio: limit + 100,
    message: limit,
  })

  with_tool(() => check_against_stories(case, case.grid(seed), lengths, listener.check_peaks))
}

test "each trend goes by the air that lasts" (seed: u64) {
  case = made_up.case(seed)
  with_tool(
    () => for at, text in texts_for(case, case.grid(seed), roomy).messages {
      for heard in listener.hear_all(case, text) {
        if heard.is_on_air() { listener.check_trend(case, heard, case.districts[at]) }
      }
    }
  )
}

test "a dip that doesn't last isn't mentioned" (seed: u64) {
  case = made_up.case(seed)
  with_tool(
    () => for at, text in texts_for(case, case.grid(seed), roomy).messages {
      bands = case.bands(case.districts[at])
      details = listener.hear_all(case, text).filter(heard => heard.is_on_air())
      for early in details {
        for late in details.filter(late => late.band == early.band and early.end <= late.start) {
          between = bands[early.end..late.start]
          expect between.size >= case.lasting_hours
            or between.any(band => band == -1 or band > early.band)
        }
      }
    }
  )
}

test "the setup's similar_hours says how far apart merged districts may be" {
  values = [8, 16].map(start => List.filled_by(24, at => some(if at < start { 5 } else { 25 })))
  case = Case {
    districts: "ABC",
    regions: [],
    part_starts: [0, 8, 16],
    first: made_up.december_2027,
    size: 24,
    lasting_hours: 3,
    values: values + [List.filled(24, some(35))],
  }

  with_tool(() => {
    rises = [7, 8].map(similar_hours => {
      texts = texts_for(Case { ..case, similar_hours }, case.grid(0), roomy)
      said = listener.hear_all(case, texts.bulletin)
      said.filter(heard => heard.kind == "rise").map(heard => heard.districts).join(" ")
    })

    expect rises == ["A B", "AB"]
  })
}

test "the texts don't depend on how the grid is written" (seed: u64, one: u64, other: u64) {
  case = each(made_up.case(seed), made_up.case_with_alerts(seed))
  with_tool(() => {
    expect texts_for(case, case.grid(one), roomy) == texts_for(case, case.grid(other), roomy)
  })
}

test "--skip-clean leaves out and names just the all-clear districts, and changes no other word" (
  seed: u64,
  slack: Slack,
) {
  case = each(made_up.case(seed), made_up.case_with_alerts(seed))
  grid = case.grid(seed)
  with_tool(() => {
    usual = texts_for(case, grid, tight_limits(case, slack))
    var messages = "", left_out = ""
    for at, district in case.districts.bytes {
      if listener.is_all_clear(case, district) {
        left_out.push_char(Char(district))
      } else {
        messages.add("{usual.messages[at]}\n")
      }
    }

    command = "setup grid --skip-clean {grid.arguments}"
    expect run_command("{command} --only bulletin")
      == CommandResult { stdout: "{usual.bulletin}\n" }
    expect run_command("{command} --only radio") == CommandResult { stdout: "{usual.radio}\n" }
    expect run_command("{command} --only messages") == CommandResult { stdout: messages }

    ran = run_command(command)
    var expected = "== Bulletin ==\n{usual.bulletin}\n\n== Radio script ==\n{usual.radio}\n"
    if not messages.is_empty() { expected.add("\n== District messages ==\n{messages}") }
    if not left_out.is_empty() {
      places = ran.stdout.lines().last() else panic("there's output")
      expect listener.hear_places(case, places) == left_out
      expected.add("\n== Clean air, so no message ==\n{places}\n")
    }

    expect ran == CommandResult { stdout: expected }
  })
}
