{
  "hours": 40,
  "lasting_hours": 3,
  "similar_hours": "$similar_hours",
  "bands": [{"name": "0", "up_to": 10}, {"name": "1", "up_to": 20}, {"name": "2", "up_to": 30}, {"name": "3"}],
  "places": {
    "districts": ["A", "B", "C", "D"],
    "regions": [
      {"name": "AB", "districts": ["A", "B"]},
      {"name": "BCD", "districts": ["B", "C", "D"]},
      {"name": "ABCD", "districts": ["A", "B", "C", "D"]}
    ],
    "comma": "、",
    "last_comma": "、"
  },
  "times": {
    "parts": [
      {"name": "6-11", "start": 6},
      {"name": "11-13", "start": 11},
      {"name": "13-21", "start": 13},
      {"name": "21-30", "start": 21}
    ],
    "weekdays": ["3", "4", "5", "-1", "0", "1", "2"],
    "months": ["1", "2", "3", "4", "5", "6", "7", "8", "9", "10", "11", "12"],
    "dated_day": "{date}/{month}",
    "in_part": "{day}@{part}",
    "from_part": "{day}@{part}",
    "from_hour": "{day}@{hour}",
    "through_part": "{day}@{part}",
    "until_hour": "{day}@{hour}",
    "space": " "
  },
  "bulletin": {
    "limit": "$bulletin_limit",
    "separator": ";",
    "opening": ["bulletin|{places}"],
    "worst": ["worst|{band}|{places}|{when}", "worst|{band}"],
    "worst_at_times": ["worst_at_times|{band}|{places}|{when}", "worst_at_times|{band}"],
    "worst_known": ["worst_known|{band}|{places}|{when}", "worst_known|{band}"],
    "rise": ["rise|{band}|{places}|{when}"],
    "fall": ["fall|{band}|{places}|{when}"],
    "steady": ["steady|{band}|{places}|{when}"],
    "at_times": ["at_times|{band}|{places}|{when}"],
    "missing": ["missing||{places}|{when}"],
    "gaps": ["gaps||{places}|{when}", "gaps|"]
  },
  "radio": {
    "limit": "$radio_limit",
    "separator": ";",
    "opening": ["radio|{places}"],
    "worst": ["worst|{band}|{places}|{when}", "worst|{band}"],
    "worst_at_times": ["worst_at_times|{band}|{places}|{when}", "worst_at_times|{band}"],
    "worst_known": ["worst_known|{band}|{places}|{when}", "worst_known|{band}"],
    "rise": ["rise|{band}|{places}|{when}"],
    "fall": ["fall|{band}|{places}|{when}"],
    "steady": ["steady|{band}|{places}|{when}"],
    "at_times": ["at_times|{band}|{places}|{when}"],
    "missing": ["missing||{places}|{when}"],
    "gaps": ["gaps||{places}|{when}", "gaps|"]
  },
  "message": {
    "limit": "$message_limit",
    "separator": ";",
    "opening": ["message|{places}"],
    "worst": ["worst|{band}|{places}|{when}", "worst|{band}"],
    "worst_at_times": ["worst_at_times|{band}|{places}|{when}", "worst_at_times|{band}"],
    "worst_known": ["worst_known|{band}|{places}|{when}", "worst_known|{band}"],
    "rise": ["rise|{band}|{places}|{when}"],
    "fall": ["fall|{band}|{places}|{when}"],
    "steady": ["steady|{band}|{places}|{when}"],
    "at_times": ["at_times|{band}|{places}|{when}"],
    "missing": ["missing||{places}|{when}"],
    "gaps": ["gaps||{places}|{when}", "gaps|"]
  }
}
