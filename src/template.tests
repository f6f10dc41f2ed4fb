fn template(text: Str) -> Template { Template.read(text) else panic("that's a template") }

test "each slot is filled in, and what fills it isn't read again" {
  filled =
    template(`{band}, {when}: {band}。`).fill(slot => if slot is :band { `{when}` } else { "夜" })
  expect filled == `{when}, 夜: {when}。`
}

test "a stray brace, an unknown slot, a line break or a blank is refused" {
  expect Template.read(each(`{band`, `band}`, `{}`, `{bnad}`, `{{band}}`, "a\nb", " ")) is none
}

test "a template takes the slots that it needs, and no others" {
  expect template(`{band} {when}`).takes([:band], [:when, :places])
  expect not template(`{when}`).takes([:band], [:when])
  expect not template(`{band} {hour}`).takes([:band], [:when])
}

test "a template prints as it was written" (parts: List<(Name, Slot)>) {
  text = parts.map(((words, slot)) => "{words}\{{slot.name}}").join("")
  has_braces = parts.any(((words, _)) => words.has('{') or words.has('}'))
  if not has_braces and parts.size > 0 { expect template(text).text() == text }
}
