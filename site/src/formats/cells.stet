// Splits a line of a CSV log into its cells.
import csv

pub fn is_comment(line: Str) -> Bool { line.is_blank() or line.starts_with("#") }

// Each line is split by itself, so that one stray quote can't swallow the rest of a day. It's none
// if the line has such a quote.
pub fn cells_of(line: Str, separator: csv.Separator) -> List<Text>? {
  var reader = csv.reader(line.strip_suffix("\r") else line, separator)
  has_row = reader.next() catch _ { return none }
  if has_row { reader.row } else { none }
}

// This is too rough for a reading, but a stray quote mustn't hide the engine.
pub fn rough_cells_of(line: Str, separator: csv.Separator) -> List<Text> {
  line.replace("\"", "").split(separator).list().map(it => copy it)
}

pub fn cell_in(cells: [Text], column: Size) -> Str {
  if column < cells.size { cells[column] } else { "" }
}

// Some loggers end every line with a separator.
pub fn width_of(cells: [Text]) -> Int {
  (cells.find_last_where(it => not it.is_blank()) else -1) + 1
}
