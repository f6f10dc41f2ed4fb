const english = """
  \{
    "parts": [
      \{"name": "morning", "start": 6},
      \{"name": "afternoon", "start": 12},
      \{"name": "night", "start": 20}
    ],
    "weekdays": ["Mon", "Tue", "Wed", "Thu", "Fri", "Sat", "Sun"],
    "months": ["Jan", "Feb", "Mar", "Apr", "May", "Jun", "Jul", "Aug", "Sep", "Oct", "Nov", "Dec"],
    "dated_day": "\{weekday} \{date} \{month}",
    "in_part": "on \{day} \{part}",
    "from_part": "from \{day} \{part}",
    "from_hour": "from \{hour}:00 \{day}",
    "through_part": "through \{day} \{part}",
    "until_hour": "until \{hour}:00 \{day}",
    "space": " "
  }
  """

// Describes the hours from `start` to `end`, which count from midnight on Friday 8 January.
fn describe(start: Size, end: Size, period_size: period.Length = 72) -> Text {
  calendar = json.decode_strict<Calendar>(english)
  first = Hour.read("2027-01-08T00:00") else panic("that's an hour")
  hours = Period { first, size: period_size }
  calendar.describe(hours, Span { start, end }, calendar.day_names(hours))
}

test "whole parts of the day go by their names" {
  expect describe(6, 12) == "on Fri morning"
  expect describe(12, 36) == "from Fri afternoon through Sat morning"
  expect describe(6, 36) == "from Fri morning through Sat morning"
}

test "the small hours belong to the night before" {
  expect describe(20, 30) == "on Fri night"
  expect describe(12, 30) == "from Fri afternoon through Fri night"
}

test "an end that's inside a part goes by the clock" {
  expect describe(6, 11) == "from Fri morning until 11:00 Fri"
  expect describe(0, 6) == "from 00:00 Fri until 06:00 Fri"
  expect describe(23, 26) == "from 23:00 Fri until 02:00 Sat"
}

test "days have dates once a weekday could mean two days" {
  // The period starts on Thursday night, and after 144 hours it's Thursday again.
  expect describe(6, 12, period_size: 143) == "on Fri morning"
  expect describe(6, 12, period_size: 144) == "on Fri 8 Jan morning"
}

test "parts out of order, and a phrase without its day, are refused" {
  expect json.decode_strict<Calendar>(english.replace("12}", "6}")) fails json.Error {
    path: "parts",
    ..,
  }

  expect json.decode_strict<Calendar>(english.replace(`on {day} `, "")) fails json.Error {
    path: "in_part",
    ..,
  }
}
