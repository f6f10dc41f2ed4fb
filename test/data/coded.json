{
  "hours": "$hours",
  "lasting_hours": "$lasting_hours",
  "similar_hours": "$similar_hours",
  "missing_marks": ["NA", "-999", "0.5"],
  "bands": [{"name": "0", "up_to": 10}, {"name": "1", "up_to": 20}, {"name": "2", "up_to": 30}, {"name": "3"}],
  "clean_through": "$clean_through",
  "alerts": "$alerts",
  "places": {"districts": "$districts", "regions": "$regions", "comma": "、", "last_comma": "和"},
  "times": {
    "parts": "$parts",
    "weekdays": ["Mon", "Tue", "Wed", "Thu", "Fri", "Sat", "Sun"],
    "months": ["1", "2", "3", "4", "5", "6", "7", "8", "9", "10", "11", "12"],
    "dated_day": "{weekday}/{date}/{month}",
    "in_part": "in@{day}@{part}",
    "from_part": "from@{day}@{part}",
    "from_hour": "from@{day}@{hour}",
    "through_part": "through@{day}@{part}",
    "until_hour": "until@{day}@{hour}",
    "space": " "
  },
  "bulletin": {
    "limit": "$bulletin_limit",
    "separator": ";",
    "opening": ["bulletin||{places}|{when}", "bulletin|"],
    "worst": ["worst|{band}|{places}|{when}", "worst|{band}"],
    "worst_at_times": ["worst_at_times|{band}|{places}|{when}", "worst_at_times|{band}"],
    "worst_known": ["worst_known|{band}|{places}|{when}", "worst_known|{band}|{places}", "worst_known|{band}"],
    "alert": ["alert|{alert}|{places}|{when}", "alert|{alert}|{places}", "alert|{alert}"],
    "advice": "$advice",
    "rise": ["rise|{band}|{places}|{when}"],
    "fall": ["fall|{band}|{places}|{when}"],
    "steady": ["steady|{band}|{places}|{when}"],
    "at_times": ["at_times|{band}|{places}|{when}"],
    "missing": ["missing||{places}|{when}"],
    "gaps": ["gaps||{places}|{when}", "gaps|"]
  },
  "radio": {
    "limit": "$radio_limit",
    "separator": ";",
    "opening": ["radio||{places}|{when}", "radio|"],
    "closing": ["end||{places}|{when}", "end|"],
    "worst": ["worst|{band}|{places}|{when}", "worst|{band}"],
    "worst_at_times": ["worst_at_times|{band}|{places}|{when}", "worst_at_times|{band}"],
    "worst_known": ["worst_known|{band}|{places}|{when}", "worst_known|{band}|{places}", "worst_known|{band}"],
    "alert": ["alert|{alert}|{places}|{when}", "alert|{alert}|{places}", "alert|{alert}"],
    "advice": "$advice",
    "rise": ["rise|{band}|{places}|{when}"],
    "fall": ["fall|{band}|{places}|{when}"],
    "steady": ["steady|{band}|{places}|{when}"],
    "at_times": ["at_times|{band}|{places}|{when}"],
    "missing": ["missing||{places}|{when}"],
    "gaps": ["gaps||{places}|{when}", "gaps|"]
  },
  "message": {
    "limit": "$message_limit",
    "separator": ";",
    "opening": ["message||{places}|{when}", "message||{places}"],
    "worst": ["worst|{band}|{places}|{when}", "worst|{band}"],
    "worst_at_times": ["worst_at_times|{band}|{places}|{when}", "worst_at_times|{band}"],
    "worst_known": ["worst_known|{band}|{places}|{when}", "worst_known|{band}|{places}", "worst_known|{band}"],
    "alert": ["alert|{alert}|{places}|{when}", "alert|{alert}|{places}", "alert|{alert}"],
    "advice": "$advice",
    "rise": ["rise|{band}|{places}|{when}"],
    "fall": ["fall|{band}|{places}|{when}"],
    "steady": ["steady|{band}|{places}|{when}"],
    "at_times": ["at_times|{band}|{places}|{when}"],
    "missing": ["missing||{places}|{when}"],
    "gaps": ["gaps||{places}|{when}", "gaps|"]
  }
}
