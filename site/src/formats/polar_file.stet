// Reads an old polar, in either of the layouts that routing programs use.
import ./values { read_number, read_speed, tidy }
import ../rules/course { Course, OwnAngles }
import ../rules/grid { Axis, Grid, Mark }
import ../rules/polar { OldTarget }
import ../rules/vmg { best_angles }

// `grid` is none if the polar has too few or too many rows or columns to make a table. Only a polar
// that this page exported has `stated` its beats and runs.
pub data OldPolar { targets: List<OldTarget>, grid: Grid?, stated: OwnAngles? }

pub fn OldPolar.own_angles(self, rows: Axis) -> OwnAngles {
  @stated else best_angles(@targets, rows.marks)
}

// What the table becomes when it's given this polar.
pub fn OldPolar.grid_after(self, present: Grid) -> Grid {
  grid = @grid else present
  Grid { ..grid, own: @own_angles(grid.angles).only_for(grid.winds.marks) }
}

pub data Unreadable { reason: Text }

// An empty cell leaves no trace in a line that `is_spaced`.
data Line { number: Int, cells: List<Text>, is_spaced: Bool }

fn separator_in(line: Str) -> Str? { ["\t", ";", ","].first_where(it => line.contains(it)) }

fn cells_of(line: Str) -> List<Text> {
  separator = separator_in(line) else return line.words().list().map(it => copy it)
  line.split_text(separator).list().map(it => it.trim())
}

fn lines_of(text: Str) -> List<Line> {
  var found = List<Line>()
  for index, line in text.lines() {
    if line.is_blank() or line.trim().starts_with("!") or line.trim().starts_with("#") { continue }
    var cells = cells_of(line)
    while cells.size > 1 and cells[cells.size - 1].is_empty() { _ = cells.pop() }
    found.push(Line { number: index + 1, cells, is_spaced: separator_in(line) is none })
  }

  found
}

fn Line.complaint(self, cell: Str, wanted: Str) -> Unreadable {
  Unreadable { reason: "Line {@number}: “{cell.first_bytes(30)}” isn't {wanted}." }
}

pub fn read_angle_mark(text: Str) -> Mark? {
  Mark.of(try ((try read_number(text)) * 10.0).round().to_int(0, 1800))
}

// It's none unless it's in the course's range, and is a whole number of tenths.
pub fn read_own_angle(text: Str, course: Course) -> Mark? {
  angle = try read_angle_mark(text)
  if course.allows(angle) and read_number(text) == some(F64(angle) / 10.0) { angle } else { none }
}

fn Line.wind(self, cell: Str) -> Mark {
  read_speed(cell) else fail @complaint(cell, "a wind speed")
}

fn Line.angle(self, cell: Str) -> Mark {
  read_angle_mark(cell) else fail @complaint(cell, "an angle from 0 to 180")
}

// Polars use both an empty cell and a zero for a target that isn't known.
fn Line.target(self, wind: Mark, angle: Mark, cell: Str) -> OldTarget? {
  if cell.is_empty() { return none }
  speed = read_speed(cell) else fail @complaint(cell, "a boat speed")
  if speed == 0 { none } else { OldTarget { wind, angle, speed } }
}

// Some grids have a zero in their corner. A row of pairs for no wind at all doesn't rise as they
// do.
fn Line.is_rising(self) -> Bool {
  numbers = @cells[1..].filter_map(it => read_number(it))
  for at in 1..numbers.size {
    if numbers[at] <= numbers[at - 1] { return false }
  }

  true
}

// Wind speeds go across the top, and each row starts with its angle.
fn read_grid(header: Line, rows: [Line]) -> List<OldTarget> {
  winds = header.cells[1..].map(cell => header.wind(cell))
  var targets = List<OldTarget>()
  for row in rows {
    if row.cells.size > header.cells.size {
      fail Unreadable { reason: "Line {row.number} has more speeds than the top row has winds." }
    }

    if row.is_spaced and 1 < row.cells.size < header.cells.size {
      fail Unreadable {
        reason: "Line {row.number} has fewer speeds than the top row has winds. Write 0 where there's no target.",
      }
    }

    angle = row.angle(row.cells[0])
    for column, cell in row.cells[1..] {
      if row.target(winds[column], angle, cell) is some(target) { targets.push(target) }
    }
  }

  targets
}

// Each row has a wind speed, and then pairs of an angle and a boat speed.
fn read_pairs(rows: [Line]) -> List<OldTarget> {
  var targets = List<OldTarget>()
  for row in rows {
    wind = row.wind(row.cells[0])
    var last_angle = -1
    for at in 1..row.cells.size by 2 {
      angle = row.angle(row.cells[at])

      // This is what stops a grid that has lost its corner from being read as pairs.
      if angle <= last_angle or at + 1 == row.cells.size {
        fail Unreadable {
          reason: "Line {row.number} isn't a wind speed and then rising angles, each with a speed. If this is a grid, put TWA in its top left corner.",
        }
      }

      last_angle = angle
      if row.target(wind, angle, row.cells[at + 1]) is some(target) { targets.push(target) }
    }
  }

  targets
}

// The wind and angle of each cell that a comment of this page's marks as old or blank.
fn cells_marked_by(line: Str) -> List<(Mark, Mark)> {
  words = line.words().list()
  ["!", wind, "kn,", "too", "few", "readings,", "old" | "blank", "at", ..] = words else return []
  words[8..].filter_map(angle => (Mark(try read_speed(wind)), try read_angle_mark(angle)))
}

data Stated { wind: Mark, course: Course, angle: Mark, is_a_row: Bool }

// The beat or the run that a comment of this page's gives.
fn stated_by(line: Str) -> Stated? {
  (start, ending) = line.cut_text(", also a row")
  ["!", wind, "kn,", name, "at", angle] = start.words().list() else return none
  course = try Course.from_name(name)
  Stated {
    wind: try read_speed(wind),
    course,
    angle: try read_own_angle(angle, course),
    is_a_row: ending is not none,
  }
}

// This page begins a polar with such a line, even if it has no cell to mark.
fn is_own_title(line: Str) -> Bool {
  line.words().list() is ["!", "The", _, "percentile", "of", "boat", "speed,", "where", ..]
}

fn read_targets(lines: [Line], is_exported: Bool) -> List<OldTarget> {
  first = lines.first() else return []
  match (read_number(first.cells[0]), read_number(first.cells.get(1) else "")) {
    (some(corner), some(_)) if corner == 0.0 and first.is_rising() and not is_exported =>
      read_grid(first, lines[1..])
    (some(_), _) => read_pairs(lines)
    (none, some(_)) => read_grid(first, lines[1..])
    (none, none) => read_pairs(lines[1..])
  }
}

pub fn read_polar(given: Str) -> OldPolar {
  text = tidy(given)
  lines = lines_of(text)
  marked = text.lines().flat_map(line => cells_marked_by(line))
  if lines.is_empty() and marked.is_empty() {
    fail Unreadable { reason: "There's nothing to read." }
  }

  is_exported = not marked.is_empty() or text.lines().any(line => is_own_title(line))
  targets = read_targets(lines, is_exported)

  stated = text.lines().filter_map(line => stated_by(line))
  var own = OwnAngles {}
  for one in stated { own.set(one.wind, one.course, one.angle) }

  // In a polar that this page exported, each of the table's cells has a target or a mark.
  grid = if is_exported {
    grid_with(marked + targets.map(it => (it.wind, it.angle)), stated)
  } else {
    grid_of(targets)
  }

  if targets.is_empty() and grid is none {
    fail Unreadable { reason: "No target speeds were found." }
  }

  OldPolar { targets, grid, stated: if is_exported { own } else { none } }
}

fn grid_with(cells: [(Mark, Mark)], stated: [Stated]) -> Grid? {
  off_the_rows = Set.of(stated.filter(it => not it.is_a_row).map(it => (it.wind, it.angle)))
  on_rows = cells.filter(it => not off_the_rows.has(it))
  Grid { winds: try Axis.of(cells.map(it => it.0)), angles: try Axis.of(on_rows.map(it => it.1)) }
}

// Any other polar's rows and columns. An angle that fewer than half of its winds have, such as one
// wind's best upwind angle, doesn't get a row.
fn grid_of(targets: [OldTarget]) -> Grid? {
  winds = try Axis.of(targets.map(it => it.wind))
  common =
    targets.filter(target => 2 * targets.count(it => it.angle == target.angle) >= winds.marks.size)
  Grid { winds, angles: try Axis.of(common.map(it => it.angle)) }
}
