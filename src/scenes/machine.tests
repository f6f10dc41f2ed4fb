// Writes the files "setup" and "grid" on the simulated machine, and runs the command on them.
import json { Json }
import server/scenarios { run_command, write_file }
import ../drafts { Draft, Region, beijing }
import ../period { Hour }
import ../template { Name }

// A column of the grid, as runs of a cell, with the hours for which it's repeated.
pub type Runs = List<(Text, Int)>

// Unless `from` says otherwise, the grid begins on a Friday morning.
pub fn write_grid(names: [Name], columns: [Runs], from: Str = "2027-01-08T06:00") {
  cells = columns.map(runs => runs.flat_map(((cell, hours)) => List.filled(hours, cell)))
  first = Hour.read(from) else panic("that's an hour")
  var grid = "time,{names.join(",")}\n"
  for at in 0..cells[0].size {
    grid.add("{first.plus(at)},{cells.map(column => column[at]).join(",")}\n")
  }

  write_file("grid", grid)
}

// Writes Beijing's setup for just these districts. Its only region is "all districts".
pub fn write_setup(names: List<Name>, hours: Int) {
  var draft = Draft(beijing)
  draft.set("hours", hours)
  draft.set("places.districts", names)
  draft.set("places.regions", [Region { name: "all districts", districts: names }])
  write_file("setup", draft.text())
}

// Writes both files, with a period that's as long as the grid.
pub fn write_districts(names: List<Name>, columns: [Runs]) {
  write_setup(names, hours: columns[0].sum(((_, hours)) => hours))
  write_grid(names, columns)
}

pub fn write_three_districts(columns: [Runs]) {
  write_districts(["Daxing", "Haidian", "Miyun"], columns)
}

pub fn read_grid() -> Text { scenarios.read_file("grid") else panic("there's a grid") }

// Leaves out the grid's rows that have only empty cells.
pub fn drop_empty_rows() {
  grid = read_grid()
  rows = grid.lines().filter(row => row.trim_chars(",").has(','))
  write_file("grid", "{rows.join("\n")}\n")
}

pub fn set_in_setup<T: Json>(path: Str, value: T) { change_setup(draft => draft.set(path, value)) }
pub fn add_to_setup<T: Json>(path: Str, item: T) { change_setup(draft => draft.push(path, item)) }
pub fn remove_from_setup(path: Str) { change_setup(draft => draft.remove(path)) }

fn change_setup(change: fn(edit Draft)) {
  var draft = Draft(scenarios.read_file("setup") else panic("there's a setup"))
  change(edit draft)
  write_file("setup", draft.text())
}

pub fn first_message(arguments: Str = "") -> Text {
  run_command("setup grid --only messages {arguments}").stdout.lines()[0]
}

// Returns the radio script at this limit, between its opening and its closing.
pub fn script_within(limit: Size) -> Text {
  set_in_setup("radio.limit", limit)
  script = run_command("setup grid --only radio").stdout
  rest = script.strip_prefix("Here is the smog forecast for Beijing. ") else panic("it opens")
  rest.strip_suffix(" That's the smog forecast.\n") else panic("it closes")
}
