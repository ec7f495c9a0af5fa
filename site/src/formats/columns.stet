// Reads a log that has a row of names and then a row for each reading.
import csv
import json { Json }
import ./log { Log }
import ./values { Unit, read_angle, read_bearing, read_engine, read_speed, read_time }
import ../rules/track { Reading }
import ../rules/units { Time }

const names_that_make_a_header = 3

// `aliases` has the names that loggers give each column, with the likeliest first.
pub table Field | label: Str               | is_needed: Bool | aliases: Str {
  time          | "Time"                   | true            | "utc timestamp datetime isodatetimeutc utctime timeutc time"
  date          | "Date, if it's separate" | false           | "date utcdate"
  boat_speed    | "Boat speed"             | true            | "bsp stw boatspeed speedthroughwater waterspeed bs"
  wind_speed    | "Apparent wind speed"    | true            | "aws apparentwindspeed windspeedapparent"
  wind_angle    | "Apparent wind angle"    | true            | "awa apparentwindangle windangleapparent"
  heading       | "Heading"                | true            | "hdg heading hdt hdm headingtrue headingmagnetic cog"
  engine        | "Engine"                 | false           | "rpm enginerpm engine engineon motor revs"
}

// Which column has each field.
pub data Layout {
  columns: Map<Field, Size> = Map(),
  wind_unit: Unit = :knots,
  boat_unit: Unit = :knots,
}

pub Layout is Json

pub fn Layout.missing(self) -> List<Field> {
  Field.all.filter(field => field.is_needed and not @columns.has(field))
}

pub fn Layout.choose(edit self, field: Field, column: Size?) {
  if column is some(chosen) { @columns[field] = chosen } else { _ = @columns.swap_remove(field) }
}

fn is_comment(line: Str) -> Bool { line.is_blank() or line.starts_with("#") }

// Each line is split by itself, so that one stray quote can't swallow the rest of a day.
fn cells_of(line: Str, separator: csv.Separator) -> List<Text> {
  var reader = csv.reader(line.strip_suffix("\r") else line, separator)
  has_row = reader.next() catch _ { false }
  if has_row { reader.row } else { [] }
}

fn header_line(text: Str) -> Str {
  for line in text.split('\n') {
    if not is_comment(line) { return line }
  }

  ""
}

pub fn column_names(text: Str) -> List<Text> {
  header = header_line(text)
  cells_of(header, csv.guess_separator(header)).map(name => name.trim())
}

// "AWS (m/s)" and "aws_kn" both become "aws".
fn bare_name(name: Str) -> Text {
  var bare = ""
  for byte in name.lower_ascii().cut('(').0.cut('[').0.bytes {
    if byte is 'a'..='z' | '0'..='9' { bare.push(byte) }
  }

  for unit in "knots kts kt kn kmh mps ms deg".words() {
    if bare.strip_suffix(unit) is some(rest) { return rest }
  }

  bare
}

fn unit_in(name: Str) -> Unit? {
  lower = name.lower_ascii()
  if lower.contains("km") { return :kilometers_an_hour }
  if lower.contains("m/s") or lower.ends_with("mps") or lower.ends_with("ms") {
    return :meters_a_second
  }

  if lower.contains("kn") or lower.contains("kt") { :knots } else { none }
}

fn guess_column(field: Field, bare_names: [Text]) -> Size? {
  for alias in field.aliases.words() {
    if bare_names.find_where(name => name == alias) is some(column) { return column }
  }

  if field == :engine { bare_names.find_where(name => name.contains("rpm")) } else { none }
}

// The units of `earlier` stand wherever a name doesn't give one.
pub fn guess_layout(names: [Text], earlier: Layout = Layout {}) -> Layout {
  bare_names = names.map(name => bare_name(name))
  var layout = Layout {}
  for field in Field.all { layout.choose(field, guess_column(field, bare_names)) }
  layout.wind_unit = unit_in(layout.cell(names, :wind_speed)) else earlier.wind_unit
  layout.boat_unit = unit_in(layout.cell(names, :boat_speed)) else earlier.boat_unit
  layout
}

type Unreadable { field: Field }

fn Layout.cell(self, cells: [Text], field: Field) -> Str {
  column = @columns.get(field) else return ""
  if column < cells.size { cells[column] } else { "" }
}

fn Layout.time_in(self, cells: [Text]) -> Time? {
  clock = @cell(cells, :time)
  read_time(clock) else read_time("{@cell(cells, :date).trim()} {clock.trim()}")
}

fn Layout.reading_in(self, cells: [Text]) -> Reading {
  Reading {
    time: @time_in(cells) else fail Unreadable { field: :time },
    boat_speed: read_speed(@cell(cells, :boat_speed), unit: @boat_unit)
      else fail Unreadable { field: :boat_speed },
    wind_speed: read_speed(@cell(cells, :wind_speed), unit: @wind_unit)
      else fail Unreadable { field: :wind_speed },
    wind_angle: read_angle(@cell(cells, :wind_angle)) else fail Unreadable { field: :wind_angle },
    heading: read_bearing(@cell(cells, :heading)) else fail Unreadable { field: :heading },
    engine: read_engine(@cell(cells, :engine)),
  }
}

fn complaint(field: Field, cell: Str) -> Text {
  if cell.is_blank() { return "{field.label} is missing" }
  hint = if field == :time { ". Write it like 2026-06-12 10:00:00" } else { "" }
  "{field.label} can't be “{cell.trim().first_bytes(30)}”{hint}"
}

// Several days may be pasted one after another, each under its own header. If that has other names,
// the columns are found afresh.
pub fn read_columns(text: Str, chosen: Layout) -> Log {
  first_header = header_line(text)
  separator = csv.guess_separator(first_header)
  var log = Log(), layout = chosen, line_number = 0
  for line in text.split('\n') {
    line_number += 1
    if is_comment(line) { continue }
    if line.trim() == first_header.trim() {
      layout = chosen
      continue
    }

    cells = cells_of(line, separator)
    reading = layout.reading_in(cells) catch e {
      if e.field == :time and guess_layout(cells).columns.size >= names_that_make_a_header {
        layout = guess_layout(cells, earlier: chosen)
        continue
      }

      if read_engine(layout.cell(cells, :engine)) == :on { log.hear_engine(layout.time_in(cells)) }
      log.skip(line_number, complaint(e.field, layout.cell(cells, e.field)))
      continue
    }

    log.add(reading)
  }

  log
}
