// Reads a log that has a row of names and then a row for each reading.
import csv
import json { Json }
import ./log { Log, Taken }
import ./names {
  asks_if_off, bare_name, count_names, is_a_unit, is_in_radians, is_row_of_units, names_an_engine,
  unit_in, with_units,
}
import ./recorder { Recorder, EngineReport, follows, reports_engine_at }
import ./values {
  Unit, read_angle, read_bearing, read_engine, read_engine_off, read_number, read_speed, read_time,
}
import ../rules/track { Engine, Reading, either_engine }
import ../rules/units { Angle, Bearing, Time }

// A later line with no time is a header if it has this many names that are known, or this many of
// any kind and no number.
const known_names_in_a_header = 3
pub const names_in_a_header = 5

// `aliases` has the names that loggers give each column, with the likeliest first.
pub table Field | label: Str               | is_needed: Bool | aliases: Str {
  time          | "Time"                   | true            | "utc timestamp datetime isodatetimeutc utctime timeutc time"
  date          | "Date, if it's separate" | false           | "date utcdate"
  boat_speed    | "Boat speed"             | true            | "bsp stw boatspeed speedthroughwater waterspeed bs"
  wind_speed    | "Apparent wind speed"    | true            | "aws apparentwindspeed windspeedapparent"
  wind_angle    | "Apparent wind angle"    | true            | "awa apparentwindangle windangleapparent"
  heading       | "Heading"                | true            | "hdg heading hdt hdm headingtrue headingmagnetic cog"
}

pub const instruments: List<Field> = [:boat_speed, :wind_speed, :wind_angle, :heading]

// Which column has each field. A boat may have any number of engines, so every column that's named
// like one is heard. `is_engine` has the columns of which the navigator has said otherwise.
pub data Layout {
  columns: Map<Field, Size> = Map(),
  is_engine: Map<Size, Bool> = Map(),
  wind_unit: Unit = :knots,
  boat_unit: Unit = :knots,
}

pub Layout is Json {
  version = 2
  fn upgrade(take old: LayoutV1) -> Layout {
    var layout = Layout { wind_unit: old.wind_unit, boat_unit: old.boat_unit }
    for field, column in old.columns {
      match Field.from_name(field.name) {
        some(same) => layout.columns[same] = column
        none => layout.is_engine[column] = true
      }
    }

    layout
  }
}

// Earlier releases saved this, which has a field for each of two engines.
data LayoutV1 {
  columns: Map<FieldV1, Size> = Map(),
  wind_unit: Unit = :knots,
  boat_unit: Unit = :knots,
}

pub LayoutV1 is Json

type FieldV1 = time | date | boat_speed | wind_speed | wind_angle | heading | engine | second_engine

pub fn Layout.missing(self) -> List<Field> {
  Field.all.filter(field => field.is_needed and not @columns.has(field))
}

pub fn Layout.choose(edit self, field: Field, column: Size?) {
  if column is some(chosen) { @columns[field] = chosen } else { _ = @columns.swap_remove(field) }
}

// A speed's column brings its unit with it, if its name has one.
pub fn Layout.choose_among(edit self, names: [Text], field: Field, column: Size?) {
  @choose(field, column)
  unit = unit_in(@cell(names, field)) else return
  if field == :wind_speed { @wind_unit = unit }
  if field == :boat_speed { @boat_unit = unit }
}

// A speed that's read in another unit than its column states.
pub data Mismatch { field: Field, stated: Unit, chosen: Unit }

pub fn Layout.mismatches(self, names: [Text]) -> List<Mismatch> {
  [(Field.boat_speed, @boat_unit), (Field.wind_speed, @wind_unit)].filter_map(((field, chosen)) => {
    stated = try unit_in(@cell(names, field))
    if stated == chosen { none } else { Mismatch { field, stated, chosen } }
  })
}

pub fn Layout.engines_among(self, names: [Text]) -> List<Size> {
  claim every column, name in names {
    result.has(column) == (@is_engine.get(column) else names_an_engine(name))
  }

  var engines = List<Size>()
  for column, name in names {
    if @is_engine.get(column) else names_an_engine(name) { engines.push(column) }
  }

  engines
}

pub fn Layout.choose_engines(edit self, names: [Text], engines: [Size]) {
  @is_engine = Map()
  for column, name in names {
    if engines.has(column) != names_an_engine(name) { @is_engine[column] = engines.has(column) }
  }
}

fn is_comment(line: Str) -> Bool { line.is_blank() or line.starts_with("#") }

// Each line is split by itself, so that one stray quote can't swallow the rest of a day. It's none
// if the line has such a quote.
fn cells_of(line: Str, separator: csv.Separator) -> List<Text>? {
  var reader = csv.reader(line.strip_suffix("\r") else line, separator)
  has_row = reader.next() catch _ { return none }
  if has_row { reader.row } else { none }
}

// This is too rough for a reading, but a stray quote mustn't hide the engine.
fn rough_cells_of(line: Str, separator: csv.Separator) -> List<Text> {
  line.replace("\"", "").split(separator).list().map(it => copy it)
}

// `units` has the cells of its row of units, if there is one.
data Header { names: List<Text>, units: List<Text>, separator: csv.Separator }

// If the next line that isn't blank has the columns' units, they become part of the names.
fn Header.new(line: Str, below: [Str]) -> Header {
  has_stray_quote = cells_of(line, csv.guess_separator(line)) is none
  mended = if has_stray_quote { line.replace("\"", "") } else { copy line }
  separator = csv.guess_separator(mended)
  names: List<Text> = (cells_of(mended, separator) else []).map(it => it.trim())
  next = cells_of(below.first_where(it => not it.is_blank()) else "", separator) else []
  units: List<Text> = if are_units_of(next, names) { next } else { [] }
  Header { names: with_units(names, units), units, separator }
}

// Right under the names, one unit is enough, unless its line is a remark, a row or another header.
fn are_units_of(cells: [Text], names: [Text]) -> Bool {
  is_row_of_units(cells)
    or (cells.size >= width_of(names)
      and cells.any(it => is_a_unit(it))
      and cells.all(it => read_number(it) is none)
      and guess_layout(cells).columns.size < known_names_in_a_header)
}

fn first_header(text: Str) -> Header {
  var found: Str? = none
  for line in text.split('\n') {
    if line.is_blank() { continue }
    if found is some(names) { return Header(names, [line]) }
    if not is_comment(line) { found = line }
  }

  Header(found else "", [])
}

pub fn column_names(text: Str) -> List<Text> { first_header(text).names }

fn guess_column(field: Field, bare_names: [Text]) -> Size? {
  for alias in field.aliases.words() {
    if bare_names.find_where(it => it == alias) is some(column) { return column }
  }

  none
}

pub fn guess_layout(names: [Text]) -> Layout {
  bare_names = names.map(name => bare_name(name))
  var layout = Layout {}
  for field in Field.all {
    layout.choose_among(names, field, guess_column(field, bare_names))
  }

  layout
}

// What an engine is known by under any header: its column's name, which is numbered if it repeats.
fn engine_name(names: [Text], column: Size) -> Text {
  name = cell_in(names, column)
  if name.is_empty() { return "column {column + 1}" }
  repeats = names[..column].count(it => it.equals_no_case_ascii(name))
  if repeats == 0 { name } else { "{name} ({repeats + 1})" }
}

// How to read the rows under one header.
type Day {
  names: List<Text>,
  units: List<Text>,
  separator: csv.Separator,
  layout: Layout,
  engines: List<Size>,
  engine_names: List<Text>,
  asks_if_off: List<Bool>,
  is_wind_in_radians: Bool,
  is_heading_in_radians: Bool,
}
  claim @asks_if_off == @names.map(name => asks_if_off(name))
  claim every column in @engines { column < @names.size }

fn Day.new(header: Header, layout: Layout) -> Day {
  engines = layout.engines_among(header.names)
  Day {
    names: header.names,
    units: header.units,
    separator: header.separator,
    layout,
    engines,
    engine_names: engines.map(column => engine_name(header.names, column)),
    asks_if_off: header.names.map(name => asks_if_off(name)),
    is_wind_in_radians: is_in_radians(layout.cell(header.names, :wind_angle)),
    is_heading_in_radians: is_in_radians(layout.cell(header.names, :heading)),
  }
}

// The first day's choices under a later header. A column that was chosen or set aside by hand is
// found again by its name, and the chosen units stand unless a name has one.
fn Day.carried_to(self, header: Header) -> Day {
  names = header.names
  (guessed_before, guessed) = (guess_layout(@names), guess_layout(names))
  var later = Layout { ..@layout, columns: Map(), is_engine: Map() }
  for field in Field.all {
    by_hand = match @layout.columns.get(field) {
      some(column) if guessed_before.columns.get(field) != some(column) =>
        names.find_where(it => @is_named(column, it))
      else => none
    }

    later.choose_among(
      names,
      field,
      if by_hand is none { guessed.columns.get(field) } else { by_hand },
    )
  }

  // Of two columns with one name, only one may have been set aside, and then both are heard.
  for column, name in names {
    if @engines.any(it => @is_named(it, name)) {
      later.is_engine[column] = true
    } else if @layout.is_engine.any((it, _) => @is_named(it, name)) {
      later.is_engine[column] = false
    }
  }

  Day(header, later)
}

fn Day.unit_of(self, field: Field) -> Str {
  match field {
    :boat_speed => @layout.boat_unit.label
    :wind_speed => @layout.wind_unit.label
    :wind_angle if @is_wind_in_radians => "radians"
    :heading if @is_heading_in_radians => "radians"
    else => "degrees"
  }
}

fn Day.is_named(self, column: Size, name: Str) -> Bool {
  not name.is_empty() and cell_in(@names, column).equals_no_case_ascii(name)
}

// The day that a line begins, if it's a header.
fn Day.next_at(self, line: Str, below: [Str]) -> Day? {
  header = Header(line, below)
  names = header.names
  if names == @names and header.separator == @separator {
    return Day { ..self, units: header.units }
  }

  count = count_names(names)
  if count < known_names_in_a_header or is_row_of_units(names) { return none }
  later = @carried_to(header)
  is_known = later.layout.columns.size + min(later.engines.size, 1) >= known_names_in_a_header
  is_all_names = count >= names_in_a_header and names.all(it => read_number(it) is none)
  if is_known or is_all_names { later } else { none }
}

// Some loggers end every line with a separator.
fn width_of(cells: [Text]) -> Int { (cells.find_last_where(it => not it.is_blank()) else -1) + 1 }

// A row with more values than its header has names may have them in the wrong columns.
fn Day.is_too_narrow_for(self, cells: [Text]) -> Bool { width_of(cells) > width_of(@names) }

fn Day.is_as_wide_as(self, line: Str) -> Bool {
  not is_comment(line) and cells_of(line, @separator)?.size == some(@names.size)
}

type Unreadable { field: Field }

fn cell_in(cells: [Text], column: Size) -> Str {
  if column < cells.size { cells[column] } else { "" }
}

fn Layout.cell(self, cells: [Text], field: Field) -> Str {
  cell_in(cells, @columns.get(field) else return "")
}

fn Layout.time_in(self, cells: [Text]) -> Time? {
  clock = @cell(cells, :time)
  read_time(clock) else read_time("{@cell(cells, :date).trim()} {clock.trim()}")
}

// What one engine's column says of it.
fn Day.word_in(self, cells: [Text], column: Size) -> Engine {
  require column < @names.size
  claim result
    == if asks_if_off(@names[column]) {
      read_engine_off(cell_in(cells, column))
    } else {
      read_engine(cell_in(cells, column))
    }

  cell = cell_in(cells, column)
  if @asks_if_off[column] { read_engine_off(cell) } else { read_engine(cell) }
}

// One engine that's running is enough, and it's only off if every engine says so.
fn Day.engine_in(self, cells: [Text]) -> Engine {
  claim (result == :on) == any column in @engines { @word_in(cells, column) == :on }
  claim (result == :off)
    == (@engines.size > 0 and every column in @engines { @word_in(cells, column) == :off })

  var state = if @engines.is_empty() { Engine.unknown } else { :off }
  for column in @engines { state = either_engine(state, @word_in(cells, column)) }

  state
}

fn Day.reports_in(self, cells: [Text]) -> List<EngineReport> {
  List.filled_by(@engines.size, at => EngineReport {
    engine: @engine_names[at].lower_ascii(),
    state: @word_in(cells, @engines[at]),
  })
}

fn Day.wind_angle_in(self, cells: [Text]) -> Angle? {
  read_angle(@layout.cell(cells, :wind_angle), is_in_radians: @is_wind_in_radians)
}

fn Day.heading_in(self, cells: [Text]) -> Bearing? {
  read_bearing(@layout.cell(cells, :heading), is_in_radians: @is_heading_in_radians)
}

fn Day.reading_in(self, cells: [Text]) -> Reading {
  Reading {
    time: @layout.time_in(cells) else fail Unreadable { field: :time },
    boat_speed: read_speed(@layout.cell(cells, :boat_speed), unit: @layout.boat_unit)
      else fail Unreadable { field: :boat_speed },
    wind_speed: read_speed(@layout.cell(cells, :wind_speed), unit: @layout.wind_unit)
      else fail Unreadable { field: :wind_speed },
    wind_angle: @wind_angle_in(cells) else fail Unreadable { field: :wind_angle },
    heading: @heading_in(cells) else fail Unreadable { field: :heading },
    engine: @engine_in(cells),
  }
}

fn Day.complaint(self, field: Field, cells: [Text]) -> Text {
  if not @layout.columns.has(field) {
    return "The header above it has no known name for {field.label.lower_ascii()}. Add that day as a log of its own"
  }

  cell = @layout.cell(cells, field)
  if cell.is_blank() { return "{field.label} is missing" }
  hint = if field == :time { ". Write it like 2026-06-12 10:00:00" } else { "" }
  "{field.label} can't be “{cell.trim().first_bytes(30)}”{hint}"
}

// A log that's partly read. `day` is the one that it has got to.
type Sheet { first_day: Day, day: Day, recorder: Recorder = Recorder() }

fn Sheet.begin(edit self, day: Day) {
  @day = day
  for name in day.engine_names { @recorder.list_engine_column(name) }
  for field in instruments {
    if not day.layout.columns.has(field) { continue }
    column = day.layout.cell(day.names, field)
    @recorder.list_instrument_column(Taken {
      instrument: field.label,
      column,
      unit: day.unit_of(field),
    })
  }
}

// A line that isn't a comment or a header, since it has a time, and that says the engine was on.
spec fn Sheet.motoring_in(self, line: Str) -> Time? {
  if is_comment(line) { return none }
  cells = cells_of(line, @day.separator) else rough_cells_of(line, @day.separator)
  if @day.engine_in(cells) == :on { @day.layout.time_in(cells) } else { none }
}

// A reading has its own line's time, and the engine is as that line says, or else on.
spec fn Sheet.bears_out(self, line: Str, reading: Reading) -> Bool {
  cells = cells_of(line, @day.separator) else return false
  @day.layout.time_in(cells) == some(reading.time)
    and (reading.engine == :on or reading.engine == @day.engine_in(cells))
}

fn Sheet.read_line(edit self, line_number: Int, line: Str, below: [Str]) {
  claim follows(@recorder.log, old @recorder.log)
  claim if (old self).motoring_in(line) is some(time) { reports_engine_at(@recorder.log, time) }
  claim every added in (old @recorder.log.readings.size)..@recorder.log.readings.size {
    (old self).bears_out(line, @recorder.log.readings[added])
  }

  if is_comment(line) {
    later = @first_day.next_at(line.strip_prefix("#") else return, below) else return

    // A remark may list names too, but seldom all that are needed, or one for each cell below it.
    if later.layout.missing().is_empty() or later.is_as_wide_as(below.first() else "") {
      @begin(later)
    }

    return
  }

  cells = cells_of(line, @day.separator) else {
    @pass_over(
      line_number,
      line,
      below,
      rough_cells_of(line, @day.separator),
      "It has a stray quote",
    )
    return
  }

  if @day.is_too_narrow_for(cells) {
    @pass_over(line_number, line, below, cells, "It has more values than its header has names")
    return
  }

  reading = @day.reading_in(cells) catch e {
    @pass_over(line_number, line, below, cells, @day.complaint(e.field, cells))
    return
  }

  @recorder.add(reading, @day.reports_in(cells))
}

// This spares a log whose times can't be read from having each of its rows tried as a header.
fn is_mostly_numbers(cells: [Text]) -> Bool {
  2 * cells.count(it => read_number(it) is not none) > cells.count(it => not it.is_blank())
}

// A line that gives no reading may be the next day's header or its units, or may still report the
// engine or show a maneuver.
fn Sheet.pass_over(
  edit self,
  line_number: Int,
  line: Str,
  below: [Str],
  cells: [Text],
  reason: Str,
) {
  time = @day.layout.time_in(cells)
  if time is none and not is_mostly_numbers(cells) {
    if cells == @day.units { return }
    if is_row_of_units(cells) {
      @recorder.skip(line_number, "Its units aren't used, since it isn't right under a header")
      return
    }

    if @first_day.next_at(line, below) is some(later) {
      @begin(later)
      return
    }
  }

  if time is some(known) {
    @recorder.glimpse_in(known, @day.heading_in(cells), @day.wind_angle_in(cells))
  }

  @recorder.hear(@day.reports_in(cells), time, @day.is_too_narrow_for(cells))
  @recorder.skip(line_number, reason)
}

// Several days may be pasted one after another, each under its own header. If that has other names,
// the columns are found afresh.
pub fn read_columns(text: Str, chosen: Layout) -> Log {
  first_day = Day(first_header(text), chosen)
  var sheet = Sheet { first_day, day: first_day }
  sheet.begin(first_day)
  lines = text.split('\n').list()
  for at, line in lines { sheet.read_line(at + 1, line, lines[at + 1..]) }
  sheet.recorder.finish()
}
