fn town() -> Places {
  Places {
    districts: ["A", "B", "C", "D", "E"],
    regions: [
      Region { name: "the north", districts: ["A", "B"] },
      Region { name: "the east", districts: ["B", "C", "D"] },
      Region { name: "the island", districts: ["E"] },
      Region { name: "the town", districts: ["A", "B", "C", "D", "E"] },
    ],
    comma: ", ",
    last_comma: " and ",
  }
}

test "a region is named only when all of its districts are meant" {
  expect town().describe(["A", "B"]) == "the north"
  expect town().describe(["B", "C", "E"]) == "B, C and E"
  expect town().describe(["B", "C", "D", "E"]) == "the east and E"
}

test "the largest region is preferred" {
  expect town().describe(["A", "B", "C", "D", "E"]) == "the town"
}

test "a region doesn't stand in for one district" {
  expect town().describe(["E"]) == "E"
  expect town().describe(["A", "B", "C", "D"]) == "the east and A"
}

test "a region needs known districts, and a name of its own" {
  town().check_regions()
  stray = Places { ..town(), regions: [Region { name: "the bay", districts: ["A", "Z"] }] }
  expect stray.check_regions() fails RegionError.unknown_district("the bay", "Z")
  twin = Places { ..town(), regions: [Region { name: "A", districts: ["A", "B"] }] }
  expect twin.check_regions() fails RegionError.name_taken("A")
}
