import ./district_hours { Levels }

// Reads four hours for the districts A and B, whose values are in band 1 above 35.
fn parsed(text: Str, first: Str) -> List<District> {
  scale: Scale = [bands.Step { name: "low", up_to: 35.0 }, bands.Step { name: "high", up_to: none }]
  districts: List<Name> = ["A", "B"]
  missing_marks: List<Text> = ["NA", "9999", " 0 ", "-- ", "7\u{3000}", "\u{a0}8", "９"]
  layout = Layout { districts, scale, missing_marks, hours: 4 }
  parse(text, layout, Hour.read(first)).districts
}

fn levels(text: Str, first: Str = "") -> List<Levels> {
  parsed(text, first).map(district => district.levels)
}

test "rows and columns may come in any order" {
  text = "\u{feff}time, B ,A\r\n2027-01-09T00:00, 36 ,1\r\n2027-01-08T23:00,35,35.5\r\n"
  expect levels(text) == [[1, 0, none, none], [0, 1, none, none]]
}

test "an empty cell, a mark, an absent row and an absent column are all missing" {
  text = "time,A\n2027-01-08T00:00,\n2027-01-08T01:00,9999\n2027-01-08T03:00,NA\n"
  expect levels(text) == [[none, none, none, none], [none, none, none, none]]
}

test "a mark that's a number is missing in any spelling" {
  expect levels("time,A\n2027-01-08T00:00,{each("9999.0", "9.999e3")}\n")[0][0] is none
}

test "spaces around a mark are ignored, as they are around a cell" {
  expect levels("time,A\n2027-01-08T00:00,{each(" 0 ", "0.0", "--")}\n")[0][0] is none
}

test "a mark may be typed with wide spaces or digits" {
  expect levels("time,A\n2027-01-08T00:00,{each("7", "8", "9", "９", "NA\u{3000}")}\n")[0][0]
    is none
}

test "a value that could pass for clean air is refused" {
  cell = each("-999", "-0.1", "nan", "inf", "n/a", "1e999")
  expect levels("time,A\n2027-01-08T00:00,{cell}\n") fails Problem.bad_value(2, "A", _)
}

test "rows outside the period are left out only on request" {
  text = "time,A\n2027-01-08T00:00,1\n2027-01-08T04:00,99\n"
  expect levels(text) fails Problem.past_the_end(3, _, _)
  expect levels(text, first: "2027-01-08T02:00")[0] == [none, none, 1, none]
}

test "the period may begin at the latest row, whatever its cells hold, and no later" {
  text = "time,A\n2027-01-08T05:00,{each("1", "99", "", "NA")}\n2027-01-08T00:00,99\n"
  expect levels(text, first: "2027-01-08T05:00")[0][1..] == [none, none, none]
  expect levels(text, first: "2027-01-08T06:00") fails Problem.stale(_, _)
}

test "a file with no rows is never stale, and nor is one whose rows all follow the period" {
  text = each("time,A\n", "time,A\n2027-02-01T00:00,99\n")
  expect levels(text, first: "2027-01-08T06:00")[0] == [none, none, none, none]
}

test "each known hour is a reading, in order of time, even outside the period" {
  text =
    "time,A\n2027-01-09T00:00,99\n2027-01-08T03:00,1\n2027-01-08T04:00,NA\n2027-01-08T00:00,99\n"
  readings = parsed(text, "2027-01-08T02:00")
    .map(district => district.readings.map(reading => (reading.hour, reading.band)))
  expect readings == [[(-2, 1), (1, 0), (22, 1)], []]
}

test "a grid that's unclear is refused" {
  expect levels("hour,A\n") fails Problem.no_time_column
  expect levels("time,Z\n") fails Problem.unknown_district("Z")
  expect levels("time,A\n") fails Problem.no_rows
  expect levels("time,A\nnoon,1\n") fails Problem.bad_time(2, "noon")
  expect levels("time,A\n2027-01-08T00:00,1\n2027-01-08 00:00,2\n") fails Problem.repeated_hour(
    3,
    _,
  )
  expect levels("time,A, A\n") fails csv.ParseError { kind: :duplicate_column, .. }
  expect levels("time,A,B\n2027-01-08T00:00,1\n") fails csv.ParseError {
    kind: :wrong_cell_count,
    ..,
  }
}

test "a grid with no final line break is said to be cut off, whatever else is wrong with it" {
  text = each(
    "",
    "ti",
    "time,A",
    "time,A\r",
    "time,A,B\n2027-01-08T00:00,1",
    "time,A\n2027-01",
    "time,A\n ",
  )
  expect levels(text) fails Problem.cut_off
}

test "wherever a grid is cut off, it's refused, or each hour is as forecast or missing" (
  rows: [(u8, u8); 4],
  has_crlf: Bool,
  has_from: Bool,
) {
  ending = if has_crlf { "\r\n" } else { "\n" }
  first = if has_from { "2027-01-08T01:00" } else { "" }
  var text = "time,A,B{ending}"
  for at, (a, b) in rows { text.add("2027-01-08T0{at}:00,{a},{b}{ending}") }
  whole = levels(text, first)
  for size in 0..text.size {
    partial = levels(text[..size], first) catch _ { continue }
    for district, hours in partial {
      for at, level in hours { expect level is none or level == whole[district][at] }
    }
  }
}
