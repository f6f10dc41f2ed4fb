{
  "hours": 10,
  "bands": [
    {"name": "low", "up_to": 75},
    {"name": "moderate", "up_to": 150},
    {"name": "heavy"}
  ],
  "places": {
    "districts": ["Fangshan", "Daxing", "Miyun"],
    "regions": [{"name": "the south", "districts": ["Fangshan", "Daxing"]}],
    "comma": ", ",
    "last_comma": " and "
  },
  "times": {
    "parts": [
      {"name": "morning", "start": 6},
      {"name": "afternoon", "start": 12},
      {"name": "evening", "start": 18},
      {"name": "night", "start": 22}
    ],
    "weekdays": ["Monday", "Tuesday", "Wednesday", "Thursday", "Friday", "Saturday", "Sunday"],
    "months": [
      "January", "February", "March", "April", "May", "June",
      "July", "August", "September", "October", "November", "December"
    ],
    "dated_day": "{weekday} ({date} {month})",
    "in_part": "on {day} {part}",
    "from_part": "from {day} {part}",
    "from_hour": "from {hour}:00 on {day}",
    "through_part": "through {day} {part}",
    "until_hour": "until {hour}:00 on {day}",
    "space": " "
  },
  "bulletin": {
    "limit": 400,
    "separator": "\n",
    "worst": ["Pollution will be {band} in {places} {when}.", "At worst: {band}."],
    "worst_at_times": ["Pollution will be {band} at times in {places} {when}.", "At worst: {band}."],
    "worst_known": ["The worst known pollution is {band}, in {places} {when}.", "Worst known: {band}."],
    "rise": ["It will build to {band} levels in {places} {when}."],
    "fall": ["It will have eased to {band} levels in {places} {when}."],
    "steady": ["It will be {band} in {places} {when}."],
    "at_times": ["It will touch {band} levels in {places} {when}."],
    "missing": ["There is no forecast for {places} {when}."],
    "gaps": ["The forecast has gaps for {places} {when}.", "The forecast has gaps."]
  },
  "radio": {
    "limit": 130,
    "separator": " ",
    "worst": ["Expect {band} pollution in {places} {when}.", "At worst, it's {band}."],
    "worst_at_times": ["Expect {band} pollution at times in {places} {when}.", "At worst, it's {band}."],
    "worst_known": ["The worst we know of is {band}, in {places} {when}.", "The worst we know of is {band}."],
    "rise": ["In {places}, it builds to {band} {when}."],
    "fall": ["In {places}, it's down to {band} {when}."],
    "steady": ["In {places}, it's {band} {when}."],
    "at_times": ["In {places}, it's {band} at times {when}."],
    "missing": ["We have no forecast for {places} {when}."],
    "gaps": ["We're missing some hours."]
  },
  "message": {
    "limit": 160,
    "separator": " ",
    "opening": ["{places} smog:"],
    "worst": ["{band} {when}.", "{band} at worst."],
    "worst_at_times": ["{band} at times {when}.", "{band} at worst."],
    "worst_known": ["worst known is {band}, {when}.", "worst known is {band}."],
    "rise": ["Up to {band} {when}."],
    "fall": ["Down to {band} {when}."],
    "steady": ["Level {band} {when}."],
    "at_times": ["At times {band} {when}."],
    "missing": ["No forecast {when}."],
    "gaps": ["Forecast has gaps."]
  }
}
