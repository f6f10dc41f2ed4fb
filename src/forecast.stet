// Reads the grid of predictions, which has a row for each hour and a column for each district.
import csv
import unicode
import ./alert_hours { Reading }
import ./bands { Band, Scale }
import ./district_hours { District }
import ./period { Hour, Length, Period }
import ./template { Name }

pub data Forecast { period: Period, districts: List<District> }

// What the setup says about the grid.
pub data Layout { districts: [Name], scale: read Scale, missing_marks: [Text], hours: Length }

pub type Problem =
  | cut_off
  | no_time_column
  | unknown_district(Text)
  | bad_time(line: Size, cell: Text)
  | repeated_hour(line: Size, hour: Hour)
  | bad_value(line: Size, district: Text, cell: Text)
  | no_rows
  | past_the_end(line: Size, hour: Hour, period: Period)
  | stale(first: Hour, latest: Hour)

pub Problem is Shown {
  fn text(self) -> Text {
    match self {
      :cut_off => "the file may be cut off: it needs a final line break"
      :no_time_column => "the first column must be \"time\""
      :unknown_district(name) => "the column \"{name}\" isn't one of the setup's districts"
      :bad_time(line, cell) =>
        "line {line}: \"{cell}\" isn't a whole hour, such as 2027-01-08T06:00"
      :repeated_hour(line, hour) => "line {line}: {hour} already has a row"
      :bad_value(line, district, cell) => "line {line}: {district} has \"{cell}\", which isn't a number from 0 up, or a mark for missing"
      :no_rows => "there are no rows"
      :past_the_end(line, hour, period) => "line {line}: {hour} is past the {period.size} hours from {period.first}; to cover only some rows, use --from"
      :stale(first, latest) => "--from {first} is later than the latest row, which is for {latest}"
    }
  }
}

// A cell that isn't missing. `district` is a position in the layout's districts.
data Cell { district: Size, band: Band }

data Row { line: Size, cells: List<Cell> }

// The period begins at `first`, or else at the earliest row. Rows outside it are accepted only if
// `first` was given, so that a late peak is never lost unless someone chose that.
pub fn parse(text: Str, layout: Layout, first: Hour?) -> Forecast {
  // No district of the setup is left out, and no hour of the period, even if the grid lacks them.
  claim if succeeds {
    result.period.size == layout.hours
      and result.districts.size == layout.districts.size
      and every at, district in result.districts {
        district.name == layout.districts[at] and district.levels.size == layout.hours
      }
  }

  // A copy that stopped inside its last cell could have 30 for 300.
  if not text.ends_with("\n") { fail Problem.cut_off }

  rows = read_rows(text, layout)
  latest = rows.keys().max_by(hour => hour.number)

  // The end of the file doesn't end a stretch, so old smog would raise an alert for ever.
  if first is some(start) and latest is some(last) and start.number > last.number {
    fail Problem.stale(start, last)
  }

  earliest = rows.keys().min_by(hour => hour.number)
  covered = Period { first: first else earliest else fail Problem.no_rows, size: layout.hours }
  var known = List.filled(layout.districts.size, List<Reading>())
  for hour, row in rows {
    if first is none and covered.position(hour) is none {
      fail Problem.past_the_end(row.line, hour, covered)
    }

    for cell in row.cells {
      known[cell.district].push(Reading {
        hour: hour.number - covered.first.number,
        band: cell.band,
      })
    }
  }

  var districts = List<District>()
  for at, own in take known {
    districts.push(District(layout.districts[at], own, covered.size))
  }

  Forecast { period: covered, districts }
}

fn read_rows(text: Str, layout: Layout) -> Map<Hour, Row> {
  var reader = csv.named_reader(text, ',')
  reader.rename_columns(name => name.trim())
  columns = copy reader.names
  ["time", ..] = columns else fail Problem.no_time_column
  var positions = Map<Text, Size>()
  for at, name in layout.districts { positions[name] = at }
  district_of =
    columns[1..].map(name => positions.get(name) else fail Problem.unknown_district(name))

  marks = layout.missing_marks.map(plain)
  var rows = Map<Hour, Row>()
  while reader.next() {
    line = reader.line
    hour = Hour.read(reader.row[0].trim()) else fail Problem.bad_time(line, reader.row[0])
    if rows.has(hour) { fail Problem.repeated_hour(line, hour) }
    var cells = List<Cell>()
    for column in 1..columns.size {
      cell = reader.row[column].trim()
      if is_missing(plain(cell), marks) { continue }
      value = read_value(cell) else fail Problem.bad_value(line, columns[column], cell)
      cells.push(Cell {
        district: district_of[column - 1],
        band: bands.band_of(layout.scale, value),
      })
    }

    rows[hour] = Row { line, cells }
  }

  rows
}

// Narrows the wide spaces and digits that a Chinese keyboard types, and drops the outer spaces.
fn plain(text: Str) -> Text { unicode.nfkc(text).trim() }

// A mark that's a number matches however it's spelled, or a mark of 0 would let 0.0 pass for clean.
fn is_missing(cell: Str, marks: [Text]) -> Bool {
  number = cell.to_float()
  cell.is_empty()
    or marks.any(mark => mark == cell or (number is not none and mark.to_float() == number))
}

// A negative number is refused, since a mark such as -999 would otherwise pass for clean air.
fn read_value(cell: Str) -> F64? {
  value = try cell.to_float()
  if value >= 0.0 { value } else { none }
}
