// Reads a log that has a row of names and then a row for each reading.
import csv
import json { Json }
import ./log { Log }
import ./values { Unit, read_angle, read_bearing, read_engine, read_speed, read_time }
import ../rules/track { Engine, Reading, either_engine }
import ../rules/units { Time }

const names_that_make_a_header = 3

// `aliases` has the names that loggers give each column, with the likeliest first.
pub table Field | label: Str               | is_needed: Bool | aliases: Str {
  time          | "Time"                   | true            | "utc timestamp datetime isodatetimeutc utctime timeutc time"
  date          | "Date, if it's separate" | false           | "date utcdate"
  boat_speed    | "Boat speed"             | true            | "bsp stw boatspeed speedthroughwater waterspeed bs"
  wind_speed    | "Apparent wind speed"    | true            | "aws apparentwindspeed windspeedapparent"
  wind_angle    | "Apparent wind angle"    | true            | "awa apparentwindangle windangleapparent"
  heading       | "Heading"                | true            | "hdg heading hdt hdm headingtrue headingmagnetic cog"
  engine        | "Engine"                 | false           | "rpm enginerpm engine engineon motor revs"
  second_engine | "Second engine"          | false           | ""
}

// Which column has each field.
pub data Layout {
  columns: Map<Field, Size> = Map(),
  wind_unit: Unit = :knots,
  boat_unit: Unit = :knots,
}

pub Layout is Json

pub fn Layout.missing(self) -> List<Field> {
  Field.all.filter(field => field.is_needed and not @columns.has(field))
}

pub fn Layout.choose(edit self, field: Field, column: Size?) {
  if column is some(chosen) { @columns[field] = chosen } else { _ = @columns.swap_remove(field) }
}

fn is_comment(line: Str) -> Bool { line.is_blank() or line.starts_with("#") }

// Each line is split by itself, so that one stray quote can't swallow the rest of a day. It's none
// if the line has such a quote.
fn cells_of(line: Str, separator: csv.Separator) -> List<Text>? {
  var reader = csv.reader(line.strip_suffix("\r") else line, separator)
  has_row = reader.next() catch _ { return none }
  if has_row { reader.row } else { none }
}

// This is too rough for a reading, but a stray quote mustn't hide the engine.
fn rough_cells_of(line: Str, separator: csv.Separator) -> List<Text> {
  line.replace("\"", "").split(separator).list().map(it => copy it)
}

fn header_line(text: Str) -> Str {
  for line in text.split('\n') {
    if not is_comment(line) { return line }
  }

  ""
}

pub fn column_names(text: Str) -> List<Text> {
  header = header_line(text)
  (cells_of(header, csv.guess_separator(header)) else []).map(name => name.trim())
}

// "AWS (m/s)" and "aws_kn" both become "aws".
fn bare_name(name: Str) -> Text {
  var bare = ""
  for byte in name.lower_ascii().cut('(').0.cut('[').0.bytes {
    if byte is 'a'..='z' | '0'..='9' { bare.push(byte) }
  }

  for unit in "knots kts kt kn kmh mps ms deg".words() {
    if bare.strip_suffix(unit) is some(rest) { return rest }
  }

  bare
}

fn unit_in(name: Str) -> Unit? {
  lower = name.lower_ascii()
  if lower.contains("km") { return :kilometers_an_hour }
  if lower.contains("m/s") or lower.ends_with("mps") or lower.ends_with("ms") {
    return :meters_a_second
  }

  if lower.contains("kn") or lower.contains("kt") { :knots } else { none }
}

// The columns that may be about an engine, with the likeliest first.
fn engine_columns(bare_names: [Text]) -> List<Size> {
  var columns = columns_named(:engine, bare_names)
  for column, name in bare_names {
    if name.contains("rpm") and not columns.has(column) { columns.push(column) }
  }

  columns
}

fn columns_named(field: Field, bare_names: [Text]) -> List<Size> {
  var columns = List<Size>()
  for alias in field.aliases.words() {
    for column, name in bare_names {
      if name == alias { columns.push(column) }
    }
  }

  columns
}

// Only revolutions are guessed to be a second engine's. Beside them, "Engine" may be just its make.
fn guess_column(field: Field, bare_names: [Text]) -> Size? {
  match field {
    :engine => engine_columns(bare_names).first()
    :second_engine => {
      first = try engine_columns(bare_names).first()
      engine_columns(bare_names).first_where(it => it != first and bare_names[it].contains("rpm"))
    }
    else => columns_named(field, bare_names).first()
  }
}

pub fn guess_layout(names: [Text]) -> Layout {
  bare_names = names.map(name => bare_name(name))
  var layout = Layout {}
  for field in Field.all { layout.choose(field, guess_column(field, bare_names)) }
  layout.take_units_from(names)
  layout
}

fn Layout.take_units_from(edit self, names: [Text]) {
  @wind_unit = unit_in(@cell(names, :wind_speed)) else @wind_unit
  @boat_unit = unit_in(@cell(names, :boat_speed)) else @boat_unit
}

// The names of the columns that the navigator chose in place of the guesses.
fn Layout.chosen_by_hand(self, names: [Text]) -> Map<Field, Text> {
  guessed = guess_layout(names)
  var chosen = Map<Field, Text>()
  for field, column in @columns {
    name = @cell(names, field)
    if guessed.columns.get(field) != some(column) and not name.is_empty() { chosen[field] = name }
  }

  chosen
}

// The layout for a later day's header, or none if these cells don't look like one. A column that
// was chosen by hand is found again by its name, and the chosen units stand unless a name has one.
fn Layout.carried_to(self, cells: [Text], by_hand: Map<Field, Text>) -> Layout? {
  var later = Layout { ..self, columns: guess_layout(cells).columns }
  for field, name in by_hand {
    if cells.find_where(it => it.trim().equals_no_case_ascii(name)) is some(column) {
      later.choose(field, column)
    }
  }

  // A row of units under the names may well say "rpm" twice.
  known = later.columns.count((field, _) => field != :second_engine)
  if known < names_that_make_a_header { return none }
  later.take_units_from(cells)
  later
}

type Unreadable { field: Field }

fn Layout.cell(self, cells: [Text], field: Field) -> Str {
  column = @columns.get(field) else return ""
  if column < cells.size { cells[column] } else { "" }
}

fn Layout.time_in(self, cells: [Text]) -> Time? {
  clock = @cell(cells, :time)
  read_time(clock) else read_time("{@cell(cells, :date).trim()} {clock.trim()}")
}

// What the cell in each engine's column says.
spec fn Layout.engine_reports(self, cells: [Text]) -> [Engine] {
  [Field.engine, :second_engine]
    .filter(it => @columns.has(it))
    .map(it => read_engine(@cell(cells, it)))
}

// One engine that's running is enough, and it's only off if every engine says so.
fn Layout.engine_in(self, cells: [Text]) -> Engine {
  spec reports = @engine_reports(cells)
  claim (result == :on) == reports.has(:on)
  claim (result == :off) == (reports.size > 0 and reports.all(it => it == :off))

  first = read_engine(@cell(cells, :engine))
  if not @columns.has(:second_engine) { return first }
  second = read_engine(@cell(cells, :second_engine))
  if @columns.has(:engine) { either_engine(first, second) } else { second }
}

fn Layout.reading_in(self, cells: [Text]) -> Reading {
  Reading {
    time: @time_in(cells) else fail Unreadable { field: :time },
    boat_speed: read_speed(@cell(cells, :boat_speed), unit: @boat_unit)
      else fail Unreadable { field: :boat_speed },
    wind_speed: read_speed(@cell(cells, :wind_speed), unit: @wind_unit)
      else fail Unreadable { field: :wind_speed },
    wind_angle: read_angle(@cell(cells, :wind_angle)) else fail Unreadable { field: :wind_angle },
    heading: read_bearing(@cell(cells, :heading)) else fail Unreadable { field: :heading },
    engine: @engine_in(cells),
  }
}

fn complaint(field: Field, cell: Str) -> Text {
  if cell.is_blank() { return "{field.label} is missing" }
  hint = if field == :time { ". Write it like 2026-06-12 10:00:00" } else { "" }
  "{field.label} can't be “{cell.trim().first_bytes(30)}”{hint}"
}

// A log that's partly read. `layout` is the one for the day that it has got to.
type Sheet {
  first_header: Text,
  separator: csv.Separator,
  chosen: Layout,
  by_hand: Map<Field, Text>,
  layout: Layout,
  log: Log = Log(),
}

// A line that isn't a comment or a header, since it has a time, and that says the engine was on.
spec fn Sheet.motoring_in(self, line: Str) -> Time? {
  if is_comment(line) or line.trim() == @first_header { return none }
  cells = cells_of(line, @separator) else rough_cells_of(line, @separator)
  if @layout.engine_in(cells) == :on { @layout.time_in(cells) } else { none }
}

// A reading has its own line's time, and the engine is as that line says, or else on.
spec fn Sheet.bears_out(self, line: Str, reading: Reading) -> Bool {
  cells = cells_of(line, @separator) else return false
  @layout.time_in(cells) == some(reading.time)
    and (reading.engine == :on or reading.engine == @layout.engine_in(cells))
}

fn Sheet.read_line(edit self, line_number: Int, line: Str) {
  claim @log.follows(old @log)
  claim if (old self).motoring_in(line) is some(time) { @log.reports_engine_at(time) }
  claim every added in (old @log.readings.size)..@log.readings.size {
    (old self).bears_out(line, @log.readings[added])
  }

  if is_comment(line) { return }
  if line.trim() == @first_header {
    @layout = @chosen
    return
  }

  cells = cells_of(line, @separator) else {
    @skip(line_number, rough_cells_of(line, @separator), "It has a stray quote")
    return
  }

  reading = @layout.reading_in(cells) catch e {
    if e.field == :time and @chosen.carried_to(cells, @by_hand) is some(later) {
      @layout = later
      return
    }

    @skip(line_number, cells, complaint(e.field, @layout.cell(cells, e.field)))
    return
  }

  @log.add(reading)
}

fn Sheet.skip(edit self, line_number: Int, cells: [Text], reason: Str) {
  if @layout.engine_in(cells) == :on { @log.hear_engine(@layout.time_in(cells)) }
  @log.skip(line_number, reason)
}

// Several days may be pasted one after another, each under its own header. If that has other names,
// the columns are found afresh.
pub fn read_columns(text: Str, chosen: Layout) -> Log {
  header = header_line(text)
  var sheet = Sheet {
    first_header: header.trim(),
    separator: csv.guess_separator(header),
    chosen,
    by_hand: chosen.chosen_by_hand(column_names(text)),
    layout: chosen,
  }

  var line_number = 0
  for line in text.split('\n') {
    line_number += 1
    sheet.read_line(line_number, line)
  }

  sheet.log
}
