import ./drafts { Draft, beijing }

fn complaint_about(text: Str) -> Text {
  _ = parse(text) catch e { return "{e}" }
  "nothing"
}

// Returns what's wrong with Beijing's setup once the words `from` are replaced by `to`.
fn complaint(from: Str, to: Str) -> Text {
  expect beijing.contains(from)
  complaint_about(beijing.replace(from, to))
}

// Returns what's wrong with Beijing's setup after a change to its fields.
fn complaint_after(change: fn(edit Draft)) -> Text {
  var draft = Draft(beijing)
  change(edit draft)
  complaint_about(draft.text())
}

test "Beijing's setup is read" {
  setup = parse(beijing)
  expect setup.places.districts.size == 16 and setup.message.limit == 160
}

test "the bands are clean through the one that's named, or else just the first is" {
  expect parse(beijing).worst_clean() == 1
  expect parse(beijing.replace(`"clean_through": "low",`, "")).worst_clean() == 0
  for band, step in parse(beijing).bands {
    var draft = drafts.without_alerts()
    draft.set("clean_through", step.name)
    expect parse(draft.text()).worst_clean() == band
  }
}

test "clean_through can be nothing but the name of a band" {
  value = each(`"good"`, `"Low"`, `" low"`, `""`, "1", "true", "null", `["low"]`, `{}`)
  reason = complaint(`"clean_through": "low"`, "\"clean_through\": {value}")
  expect reason.contains("clean_through")
}

test "a wording that would drop the worst band, or a detail's time or place, is refused" {
  expect complaint(`"{band} at worst."`, `"Smog."`)
    == `"message.worst[1]": needs {band}, and may have {places} and {when}`
  expect complaint(`"Down to {band} {when}."`, `"Down to {band}."`)
    == `"message.fall[0]": needs {band} and {when}, and may have {places}`
  expect complaint(`In {places}, it's down`, "It's down")
    == `"radio": needs {places} in each wording of rise, fall, steady, at_times and missing`
  expect complaint(`"No forecast {when}."`, `"Probably {band} {when}."`)
    == `"message.missing[0]": needs {when}, and may have {places}`
}

test "each of a bulletin's details needs its places" {
  wording = each(
    `It will build to {band} levels in {places}`,
    `It will have eased to {band} levels in {places}`,
    `It will be {band} in {places}`,
    `It will touch {band} levels in {places}`,
    `There is no forecast for {places}`,
  )
  expect complaint(wording, wording.replace(`{places}`, "town"))
    == `"bulletin": needs {places} in each wording of rise, fall, steady, at_times and missing`
}

test "each of a bulletin's leads needs its places at first" {
  wording = each(
    `Pollution will be {band} in {places}`,
    `Pollution will be {band} at times in {places}`,
    `will peak at {band} levels in {places}`,
  )
  expect complaint(wording, wording.replace(`{places}`, "town"))
    == `"bulletin": needs {places} in the first wording of worst, worst_at_times and worst_known`
}

test "a notice of missing hours can't be made blank" {
  expect complaint(`"Forecast has gaps."`, `""`)
    == `"message.gaps[1]": must be one line of words, with braces only around the name of a slot`
  expect complaint(`["No forecast {when}."]`, "[]") == `"message.missing": needs a wording`
}

test "a message is one line that names its district" {
  unaddressed =
    `"message": needs {places} in each wording of its opening, and no line break in its separator`
  expect complaint(`"{places}:"`, `"Smog:"`) == unaddressed
  expect complaint(`["{places} smog:", "{places}:"]`, "[]") == unaddressed
  expect complaint("160,\n    \"separator\": \" \"", `160, "separator": "\n"`) == unaddressed
}

test "a message's opening needs a wording with no times" {
  opening = `["{places} smog:", "{places}:"]`
  expect complaint(opening, `["{places}, {when}:"]`)
    == `"message": needs a wording of its opening that has no {when}`
  expect complaint(opening, `["{places}:", "{places}, {when}:"]`) == "nothing"
  expect complaint(`, "Beijing smog bulletin."`, "") == "nothing"
}

test "a misspelled name, a bad number or a stray district is refused" {
  expect complaint("similar_hours", "similar")
    == "line 4: the name at column 3 isn't allowed here. Did you mean similar_hours?"
  expect complaint(`"hours": 48`, `"hours": 0`) == `"hours": must be 1 to 8760`
  expect complaint(`["Dongcheng", "Xicheng"]`, `["Dongcheng", "Xuanwu"]`)
    == `"the old city" has "Xuanwu", which isn't a district`
}

test "two weekdays can't share a name" {
  expect complaint(`"Saturday"`, `"Friday"`)
    == `"times.weekdays": needs seven different names, starting with Monday's`
}

test "no name that a listener has to tell from another may be repeated" {
  Setup { bands: scale, places: area, times, .. } = parse(beijing)
  names: List<Text> = each(
    scale.map(step => "{step.name}"),
    (area.districts + area.regions.map(region => region.name)).map(name => "{name}"),
    times.parts.map(part => "{part.name}"),
    times.weekdays.map(name => "{name}"),
    times.months.map(name => "{name}"),
  )
  for at, name in names {
    for other in names[..at] {
      expect complaint("\"{name}\"", "\"{other}\"").contains("name")
    }
  }
}

test "an alert needs a name of its own, a band that isn't clean, and an hour or more" {
  expect complaint(`"name": "Red"`, `"name": " "`) == `"alerts[2].name": can't be blank`
  expect complaint(`"name": "Red"`, `"name": "Yellow"`)
    == `"alerts": needs a different name for each`
  expect complaint(`"band": "severe"`, `"band": "Severe"`)
    == `"alerts[2].band": "Severe" isn't the name of a band`
  expect complaint(`"band": "severe"`, `"band": "low"`) == `"alerts[2].band": "low" is clean`
  expect complaint(`"band": "severe"`, `"band": "minimal"`)
    == `"alerts[2].band": "minimal" is clean`
  expect complaint(`"heavy", "hours": 12`, `"light", "hours": 12`) == "nothing"
  expect complaint(`"hours": 12`, `"hours": 0`) == `"alerts[0].hours": must be at least 1`
  expect complaint(`"severe", "hours": 24`, "\"severe\", \"hours\": {each(1, 10_000)}") == "nothing"
}

test "the first alert that could never be raised is named" {
  (from, to, named) = each(
    (`"hours": 12`, `"hours": 24`, `"alerts[0]": "Yellow"`),
    (`"hours": 12`, `"hours": 10000`, `"alerts[0]": "Yellow"`),
    (`"band": "severe"`, `"band": "light"`, `"alerts[1]": "Orange"`),
    (`"severe", "hours": 24`, `"heavy", "hours": 12`, `"alerts[0]": "Yellow"`),
  )
  expect complaint(from, to).starts_with("{named} could never be raised")
}

test "an alert's wordings all have its name, and the first has its time and place" {
  slots = `needs {alert}, and may have {places} and {when}`
  expect complaint(`"{alert} alert."`, each(`"Alert."`, `"{alert}: {band}."`, `"{alert} {day}."`))
    == "\"message.alert[1]\": {slots}"
  expect complaint(`["{alert} alert {when}.", "{alert} alert."]`, each("[]", `["{alert} alert."]`))
    == `"message.alert": needs a first wording that has {when}`
  expect complaint(`alert for {places} {when}`, `alert {when}`)
    == `"bulletin": needs {places} in the first wording of alert`
}

test "no other phrase can name an alert" {
  expect complaint(`"{band} at worst."`, `"{band}: {alert}."`)
    == `"message.worst[1]": needs {band}, and may have {places} and {when}`
  expect complaint(`"{places}:"`, `"{places} {alert}:"`)
    == `"message.opening[1]": may only have {places} and {when}`
}

test "advice is one or more wordings with no slots" {
  line =
    1 + (beijing.lines().find_where(text => text.contains("Go out less")) else panic("it's there"))
  expect complaint(`"Go out less."`, each(`"Go out less {when}."`, `"{alert}: go out less."`))
    == "\"message.advice.*[1], line {line}\": can't have slots"
  expect complaint(`"Go out less."`, each(`" "`, `"Go out\nless."`))
    .starts_with("\"message.advice.*[1], line {line}\": must be one line of words")
  expect complaint(`["Limit time outdoors.", "Go out less."]`, "[]")
    == "\"message.advice.*, line {line}\": needs a wording"
}

test "each kind of text needs an alert phrase, and advice for just the alerts" {
  style = each("bulletin", "radio", "message")
  expect complaint_after(draft => draft.remove("{style}.alert"))
    == "\"{style}.alert\": is needed, since there are alerts"
  expect complaint_after(draft => draft.remove("{style}.advice"))
    == "\"{style}.advice\": needs a wording for \"Yellow\""
  expect complaint_after(draft => draft.remove("{style}.advice.Orange"))
    == "\"{style}.advice\": needs a wording for \"Orange\""
  expect complaint_after(draft => draft.push("{style}.advice.Blue", "Go."))
    == "\"{style}.advice\": \"Blue\" isn't one of the alerts"
}

test "a setup needs no alerts, but then it can't have advice" {
  expect parse(drafts.without_alerts().text()).alerts.is_empty()
  expect complaint_after(draft => draft.set("alerts", List<alerts.Alert>()))
    == `"bulletin.advice": "Yellow" isn't one of the alerts`
}
