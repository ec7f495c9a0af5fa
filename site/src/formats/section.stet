// Reads the rows under one of a CSV log's headers.
import ./cells { cell_in, cells_of, is_comment, width_of }
import ./field { Field, guess_columns, instruments }
import ./headers { Header, known_names_in_a_header, names_in_a_header }
import ./layout { Layout }
import ./log { Taken }
import ./names { asks_if_off, count_names, is_row_of_units }
import ./recorder { EngineReport }
import ./values {
  AngleUnit, read_angle, read_bearing, read_engine, read_engine_off, read_number, read_speed,
  read_time,
}
import ../rules/track { Engine, Reading, either_engine }
import ../rules/units { Angle, Bearing, Time }

// An engine is known under any header by `name`, which is its column's title, numbered if that
// repeats.
pub type EngineColumn { column: Size, title: Text, pub readonly name: Text, asks_if_off: Bool }
  claim @asks_if_off == asks_if_off(@title)

fn EngineColumn.new(titles: [Text], column: Size) -> EngineColumn {
  claim result.column == column and result.title == titles[column]

  title = titles[column]
  repeats = titles[..column].count(it => it.equals_no_case_ascii(title))
  name: Text = if title.is_empty() {
    "column {column + 1}"
  } else if repeats > 0 {
    "{title} ({repeats + 1})"
  } else {
    title
  }

  EngineColumn { column, title, name, asks_if_off: asks_if_off(title) }
}

fn EngineColumn.state_in(self, cells: [Text]) -> Engine {
  claim result
    == if asks_if_off(@title) {
      read_engine_off(cell_in(cells, @column))
    } else {
      read_engine(cell_in(cells, @column))
    }

  cell = cell_in(cells, @column)
  if @asks_if_off { read_engine_off(cell) } else { read_engine(cell) }
}

// A header, and how to read the rows under it. The speeds' units are in `layout`, since the
// navigator can choose those.
pub type Section {
  pub readonly header: Header,
  titles: List<Text>,
  pub readonly layout: Layout,
  pub readonly engines: List<EngineColumn>,
  wind_angle_unit: AngleUnit,
  heading_unit: AngleUnit,
}
  claim every engine in @engines { @titles.get(engine.column) == some(engine.title) }

pub fn Section.new(header: Header, layout: Layout) -> Section {
  titles = header.titles()
  Section {
    header,
    titles,
    layout,
    engines: layout.engines_among(titles).map(column => EngineColumn(titles, column)),
    wind_angle_unit: layout.columns.get(:wind_angle).map(it => header.angle_unit(it)) else :degrees,
    heading_unit: layout.columns.get(:heading).map(it => header.angle_unit(it)) else :degrees,
  }
}

// The column and the unit of each instrument that has one.
pub fn Section.instrument_columns(self) -> List<Taken> {
  instruments.filter_map(field => Taken {
    field,
    title: cell_in(@titles, try @layout.columns.get(field)),
    unit: match field {
      :boat_speed => :speed(@layout.boat_unit)
      :wind_speed => :speed(@layout.wind_unit)
      :wind_angle => :angle(@wind_angle_unit)
      else => :angle(@heading_unit)
    },
  })
}

// The section that a line begins, if it's a header. This one has to be the log's first.
pub fn Section.next_at(self, line: Str, below: [Str]) -> Section? {
  header = Header(line, below)
  titles = header.titles()
  if titles == @titles and header.separator == @header.separator {
    return Section { ..self, header }
  }

  count = count_names(titles)
  if count < known_names_in_a_header or is_row_of_units(titles) { return none }
  later = Section(header, @layout_under(header))
  is_known = later.layout.columns.size + min(later.engines.size, 1) >= known_names_in_a_header
  is_all_names = count >= names_in_a_header and titles.all(it => read_number(it) is none)
  if is_known or is_all_names { later } else { none }
}

// The navigator's choices under a later header. A column that was chosen or set aside by hand is
// found again by its title, and the chosen units stand unless that header states one.
fn Section.layout_under(self, header: Header) -> Layout {
  titles = header.titles()
  (guessed_before, guessed) = (guess_columns(@header.names), guess_columns(header.names))
  var later = Layout { ..@layout, columns: Map(), is_engine: Map() }
  for field in Field.all {
    by_hand = match @layout.columns.get(field) {
      some(column) if guessed_before.get(field) != some(column) =>
        titles.find_where(it => @has_title(column, it))
      else => none
    }

    later.choose_among(header, field, if by_hand is none { guessed.get(field) } else { by_hand })
  }

  // Of two columns with one title, only one may have been set aside, and then both are heard.
  for column, title in titles {
    if @engines.any(it => @has_title(it.column, title)) {
      later.is_engine[column] = true
    } else if @layout.is_engine.any((it, _) => @has_title(it, title)) {
      later.is_engine[column] = false
    }
  }

  later
}

fn Section.has_title(self, column: Size, title: Str) -> Bool {
  not title.is_empty() and cell_in(@titles, column).equals_no_case_ascii(title)
}

// A row with more values than its header has names may have them in the wrong columns.
pub fn Section.is_too_narrow_for(self, cells: [Text]) -> Bool {
  width_of(cells) > width_of(@titles)
}

pub fn Section.is_as_wide_as(self, line: Str) -> Bool {
  not is_comment(line) and cells_of(line, @header.separator)?.size == some(@titles.size)
}

fn Section.cell(self, cells: [Text], field: Field) -> Str {
  cell_in(cells, @layout.columns.get(field) else return "")
}

pub fn Section.time_in(self, cells: [Text]) -> Time? {
  clock = @cell(cells, :time)
  read_time(clock) else read_time("{@cell(cells, :date).trim()} {clock.trim()}")
}

// One engine that's running is enough, and it's only off if every engine says so.
pub fn Section.engine_in(self, cells: [Text]) -> Engine {
  claim (result == :on) == any engine in @engines { engine.state_in(cells) == :on }
  claim (result == :off)
    == (@engines.size > 0 and every engine in @engines { engine.state_in(cells) == :off })

  var state = if @engines.is_empty() { Engine.unknown } else { :off }
  for engine in @engines { state = either_engine(state, engine.state_in(cells)) }

  state
}

pub fn Section.reports_in(self, cells: [Text]) -> List<EngineReport> {
  @engines.map(it => EngineReport { engine: it.name.lower_ascii(), state: it.state_in(cells) })
}

pub fn Section.wind_angle_in(self, cells: [Text]) -> Angle? {
  read_angle(@cell(cells, :wind_angle), unit: @wind_angle_unit)
}

pub fn Section.heading_in(self, cells: [Text]) -> Bearing? {
  read_bearing(@cell(cells, :heading), unit: @heading_unit)
}

pub data Unreadable { field: Field }

pub fn Section.reading_in(self, cells: [Text]) -> Reading {
  Reading {
    time: @time_in(cells) else fail Unreadable { field: :time },
    boat_speed: read_speed(@cell(cells, :boat_speed), unit: @layout.boat_unit)
      else fail Unreadable { field: :boat_speed },
    wind_speed: read_speed(@cell(cells, :wind_speed), unit: @layout.wind_unit)
      else fail Unreadable { field: :wind_speed },
    wind_angle: @wind_angle_in(cells) else fail Unreadable { field: :wind_angle },
    heading: @heading_in(cells) else fail Unreadable { field: :heading },
    engine: @engine_in(cells),
  }
}

pub fn Section.complaint(self, field: Field, cells: [Text]) -> Text {
  if not @layout.columns.has(field) {
    return "The header above it has no known name for {field.label.lower_ascii()}. Add that day as a log of its own"
  }

  cell = @cell(cells, field)
  if cell.is_blank() { return "{field.label} is missing" }
  hint = if field == :time { ". Write it like 2026-06-12 10:00:00" } else { "" }
  "{field.label} can't be “{cell.trim().first_bytes(30)}”{hint}"
}
