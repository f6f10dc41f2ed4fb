{
  "hours": 48,
  "lasting_hours": 3,
  "similar_hours": 6,
  "missing_marks": ["NA", "-999"],
  "bands": [
    {"name": "minimal", "up_to": 35},
    {"name": "low", "up_to": 75},
    {"name": "light", "up_to": 115},
    {"name": "moderate", "up_to": 150},
    {"name": "heavy", "up_to": 250},
    {"name": "severe"}
  ],
  "clean_through": "low",
  "alerts": [
    {"name": "Yellow", "band": "heavy", "hours": 12},
    {"name": "Orange", "band": "heavy", "hours": 24},
    {"name": "Red", "band": "severe", "hours": 24}
  ],
  "places": {
    "districts": [
      "Dongcheng", "Xicheng", "Chaoyang", "Haidian", "Fengtai", "Shijingshan", "Fangshan", "Daxing",
      "Tongzhou", "Shunyi", "Changping", "Mentougou", "Pinggu", "Huairou", "Miyun", "Yanqing"
    ],
    "regions": [
      {
        "name": "all districts",
        "districts": [
          "Dongcheng", "Xicheng", "Chaoyang", "Haidian", "Fengtai", "Shijingshan", "Fangshan", "Daxing",
          "Tongzhou", "Shunyi", "Changping", "Mentougou", "Pinggu", "Huairou", "Miyun", "Yanqing"
        ]
      },
      {
        "name": "the urban districts",
        "districts": ["Dongcheng", "Xicheng", "Chaoyang", "Haidian", "Fengtai", "Shijingshan"]
      },
      {"name": "the old city", "districts": ["Dongcheng", "Xicheng"]},
      {"name": "the south", "districts": ["Fangshan", "Daxing", "Tongzhou"]},
      {"name": "the northwest", "districts": ["Changping", "Mentougou", "Yanqing"]},
      {"name": "the northeast", "districts": ["Shunyi", "Pinggu", "Huairou", "Miyun"]},
      {"name": "the far north", "districts": ["Huairou", "Miyun", "Yanqing"]}
    ],
    "comma": ", ",
    "last_comma": " and "
  },
  "times": {
    "parts": [
      {"name": "morning", "start": 6},
      {"name": "afternoon", "start": 12},
      {"name": "evening", "start": 18},
      {"name": "night", "start": 22}
    ],
    "weekdays": ["Monday", "Tuesday", "Wednesday", "Thursday", "Friday", "Saturday", "Sunday"],
    "months": [
      "January", "February", "March", "April", "May", "June",
      "July", "August", "September", "October", "November", "December"
    ],
    "dated_day": "{weekday} ({date} {month})",
    "in_part": "on {day} {part}",
    "from_part": "from {day} {part}",
    "from_hour": "from {hour}:00 on {day}",
    "through_part": "through {day} {part}",
    "until_hour": "until {hour}:00 on {day}",
    "space": " "
  },
  "bulletin": {
    "limit": 1200,
    "separator": "\n",
    "opening": ["Beijing smog bulletin, {when}.", "Beijing smog bulletin."],
    "worst": ["Pollution will be {band} in {places} {when}.", "Pollution at its worst: {band}."],
    "worst_at_times": [
      "Pollution will be {band} at times in {places} {when}.",
      "Pollution at its worst: {band}."
    ],
    "worst_known": [
      "Where there is a forecast, pollution will peak at {band} levels in {places} {when}.",
      "Worst known pollution: {band}."
    ],
    "alert": ["{alert} alert for {places} {when}.", "{alert} alert in some districts."],
    "advice": {
      "Yellow": [
        "Children, older people and anyone with heart or lung disease there should stay indoors.",
        "Limit time outdoors."
      ],
      "Orange": [
        "Everyone there should avoid exercise outdoors, and wear a mask outside.",
        "Avoid exercise outdoors."
      ],
      "Red": ["Everyone there should stay indoors and keep the windows shut.", "Stay indoors."]
    },
    "rise": ["It will build to {band} levels in {places} {when}."],
    "fall": ["It will have eased to {band} levels in {places} {when}."],
    "steady": ["It will be {band} in {places} {when}."],
    "at_times": ["It will touch {band} levels in {places} {when}."],
    "missing": ["There is no forecast for {places} {when}."],
    "gaps": ["The forecast has gaps for {places} {when}.", "The forecast has gaps."]
  },
  "radio": {
    "limit": 700,
    "separator": " ",
    "opening": ["Here is the smog forecast for Beijing.", "Now the smog forecast."],
    "closing": ["That's the smog forecast."],
    "worst": ["Expect {band} pollution in {places} {when}.", "At its worst, pollution will be {band}."],
    "worst_at_times": [
      "Expect {band} pollution at times in {places} {when}.",
      "At its worst, pollution will be {band}."
    ],
    "worst_known": [
      "The worst that we know of is {band} pollution in {places}, at times {when}.",
      "The worst that we know of is {band} pollution."
    ],
    "alert": ["{alert} alert for {places} {when}.", "{alert} alert in some districts."],
    "advice": {
      "Yellow": ["If you're there, limit your time outdoors.", "Limit time outdoors."],
      "Orange": ["If you're there, wear a mask outside.", "Wear a mask."],
      "Red": ["If you're there, stay indoors with the windows shut.", "Stay indoors."]
    },
    "rise": ["In {places}, it builds to {band} {when}."],
    "fall": ["In {places}, it's down to {band} {when}."],
    "steady": ["In {places}, it's {band} {when}."],
    "at_times": ["In {places}, it's {band} at times {when}."],
    "missing": ["We have no forecast for {places} {when}."],
    "gaps": ["We're missing some hours for {places}.", "We're missing some hours."]
  },
  "message": {
    "limit": 160,
    "separator": " ",
    "opening": ["{places} smog:", "{places}:"],
    "worst": ["{band} {when}.", "{band} at worst."],
    "worst_at_times": ["{band} at times {when}.", "{band} at worst."],
    "worst_known": ["worst known is {band}, {when}.", "worst known is {band}."],
    "alert": ["{alert} alert {when}.", "{alert} alert."],
    "advice": {
      "Yellow": ["Limit time outdoors.", "Go out less."],
      "Orange": ["Wear a mask outside.", "Wear a mask."],
      "Red": ["Stay indoors, windows shut.", "Stay indoors."]
    },
    "rise": ["Building to {band} {when}.", "Up to {band} {when}."],
    "fall": ["Down to {band} {when}."],
    "steady": ["Level {band} {when}."],
    "at_times": ["At times {band} {when}."],
    "missing": ["No forecast {when}."],
    "gaps": ["Forecast has gaps {when}.", "Forecast has gaps."]
  }
}
