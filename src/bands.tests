const sample = `[{"name":"low","up_to":35},{"name":"mid","up_to":75.1},{"name":"high"}]`

test "a band includes its top, and anything above that is worse" {
  scale = json.decode<Scale>(sample)
  expect [0.0, 35.0, 35.001, 75.1, 75.11, 1e9].map(value => band_of(scale, value))
    == [0, 0, 1, 1, 2, 2]
}

test "a scale that would leave a value in no band, or in two, is refused" {
  text = each(
    "[]",
    `[{"name":"low","up_to":35}]`,
    `[{"name":"low"},{"name":"high"}]`,
    `[{"name":"low","up_to":-1},{"name":"high"}]`,
    `[{"name":"low","up_to":35},{"name":"low"}]`,
    `[{"name":"low","up_to":35},{"name":"mid","up_to":35},{"name":"high"}]`,
  )
  expect json.try_decode<Scale>(text) is none
}
