fn sentence(section: Int, take wordings: Wordings) -> Sentence {
  Sentence { wordings, position: (section, 0, 0) }
}

fn fit_sample(limit: Size) -> Text {
  required = [sentence(1, ["Severe at night.", "Severe."]), sentence(0, ["Haidian:", "HD:"])]
  optional = [sentence(3, ["Clearing on Monday.", "Clear Monday."]), sentence(2, ["Dry."])]
  fit(required, 1, optional, " ", limit)
}

test "sentences are told by position, and dropped from the lowest rank" {
  expect fit_sample(50) == "Haidian: Severe at night. Dry. Clearing on Monday."
  expect fit_sample(49) == "Haidian: Severe at night. Clearing on Monday."
  expect fit_sample(39) == "Haidian: Severe at night. Clear Monday."
}

test "a lesser sentence doesn't take the place of one that didn't fit" {
  expect fit_sample(38) == "Haidian: Severe at night."
}

test "required sentences shrink from the lowest rank, and are never dropped" {
  expect fit_sample(20) == "HD: Severe at night."
  expect fit_sample(19) == "Haidian: Severe."
  expect fit_sample(11) == "HD: Severe."
  expect fit_sample(10) fails TooLong { needed: 11 }
}

test "nothing optional is told while the top sentence is cut short" {
  required = [sentence(0, ["Severe in Daxing, Fangshan and Fengtai.", "Severe."])]
  expect fit(required, 1, [sentence(1, ["Low in Miyun."])], " ", 30) == "Severe."
}

test "several sentences may have to be in full before anything optional is told" {
  required = [sentence(0, ["Severe."]), sentence(1, ["Red alert until Monday.", "Red alert."])]
  optional = [sentence(2, ["Dry."])]
  expect fit(required, 1, optional, " ", 30) == "Severe. Red alert. Dry."
  expect fit(required, 2, optional, " ", 30) == "Severe. Red alert."
  expect fit(required, 2, optional, " ", 36) == "Severe. Red alert until Monday. Dry."
}

test "a limit counts characters, and not bytes" {
  expect fit([sentence(0, ["严重污染。", "严重。"])], 1, [], "", 5) == "严重污染。"
}

test "any text is within its limit, and has what's required" (
  required: List<Sentence>,
  top: u8,
  optional: List<Sentence>,
  separator: Text,
  limit: u8,
) {
  text = fit(required, min(Int(top), required.size), optional, separator, limit) catch e {
    expect e.needed > limit
    return
  }

  expect text.char_count() <= limit
  expect required.all(each => each.wordings.any(wording => text.contains(wording)))
}
