// Finds a CSV log's row of names, and any row of units under it.
import csv
import ./cells { cell_in, cells_of, is_comment, width_of }
import ./field { guess_columns }
import ./names { angle_unit_in, is_a_unit, is_row_of_units, unit_in }
import ./values { AngleUnit, Unit, read_number }

// A later line with no time is a header if it has this many names that are known, or this many of
// any kind and no number.
pub const known_names_in_a_header = 3
pub const names_in_a_header = 5

// `units` has the cells of its row of units, if there is one.
pub data Header { names: List<Text>, units: List<Text>, separator: csv.Separator }

// Its row of units can only be the next line that isn't blank.
pub fn Header.new(line: Str, below: [Str]) -> Header {
  has_stray_quote = cells_of(line, csv.guess_separator(line)) is none
  mended = if has_stray_quote { line.replace("\"", "") } else { copy line }
  separator = csv.guess_separator(mended)
  names: List<Text> = (cells_of(mended, separator) else []).map(it => it.trim())
  next = cells_of(below.first_where(it => not it.is_blank()) else "", separator) else []
  units: List<Text> = if are_units_of(next, names) { next } else { [] }
  Header { names, units, separator }
}

// Right under the names, one unit is enough, unless its line is a remark, a row or another header.
fn are_units_of(cells: [Text], names: [Text]) -> Bool {
  is_row_of_units(cells)
    or (cells.size >= width_of(names)
      and cells.any(it => is_a_unit(it))
      and cells.all(it => read_number(it) is none)
      and guess_columns(cells).size < known_names_in_a_header)
}

pub fn first_header(text: Str) -> Header {
  var found: Str? = none
  for line in text.split('\n') {
    if line.is_blank() { continue }
    if found is some(names) { return Header(names, [line]) }
    if not is_comment(line) { found = line }
  }

  Header(found else "", [])
}

// What the row of units says of a column. Only a speed's unit or radians matter, so an engine's
// title is the same with or without that row.
fn Header.unit_below(self, column: Size) -> Str {
  if column >= min(@names.size, @units.size) { return "" }
  unit = @units[column]
  if unit_in(unit) is not none or angle_unit_in(unit) == :radians { unit.trim() } else { "" }
}

pub fn Header.speed_unit(self, column: Size) -> Unit? {
  unit_in(cell_in(@names, column), below: @unit_below(column))
}

pub fn Header.angle_unit(self, column: Size) -> AngleUnit {
  angle_unit_in(cell_in(@names, column), below: @unit_below(column))
}

// What the page calls each column, such as "aws (m/s)", and knows it by under another header.
pub fn Header.titles(self) -> List<Text> {
  List.filled_by(@names.size, column => match @unit_below(column) {
    "" => @names[column]
    unit => "{@names[column]} ({unit})"
  })
}
