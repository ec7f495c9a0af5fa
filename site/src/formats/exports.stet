// The files that leave the page. Each one that has targets says which are old and which are blank.
import csv
import fields
import ../rules/bins { Bins }
import ../rules/course { Course }
import ../rules/evidence { spells_in, summarize }
import ../rules/grid { Grid, Mark, Place }
import ../rules/polar { Cell, Method, OldTarget, Polar, Target }
import ../rules/sieve { Judged, Limits }
import ../rules/wind { Calibration }
import ../show

pub type Knots = Decimal(2)
pub type Degrees = Decimal(1)
pub type TargetKind = measured | old | blank

// A cell with its evidence. The fields' names are the file's columns.
pub data CellRecord {
  wind_kn: Knots,
  angle_deg: Degrees,
  target_kn: Knots?,
  source: TargetKind,
  readings: Int,
  spells: Int,
  port_readings: Int,
  port_kn: Knots?,
  starboard_readings: Int,
  starboard_kn: Knots?,
  slowest_kn: Knots?,
  median_kn: Knots?,
  fastest_kn: Knots?,
  mean_wind_kn: Knots?,
  mean_angle_deg: Degrees?,
  first_reading: Text?,
  last_reading: Text?,
  old_target_kn: Knots?,
  percentile: Int,
  fewest_readings: Int,
  course: Course?,
  made_good_kn: Knots?,
}

pub CellRecord is csv.Csv
pub CellRecord is fields.Fields

table kind_of(target: Target) -> TargetKind {
  :measured(_) => :measured
  :old(_)      => :old
  :blank       => :blank
}

fn knots(speed: Int?) -> Knots? { Knots.units(try speed) }

pub fn record_of(cell: Cell, bins: Bins, method: Method) -> CellRecord {
  claim match cell.target {
    :measured(speed) => result.source == :measured and result.target_kn?.units == some(speed)
    :old(speed) => result.source == :old and result.target_kn?.units == some(speed)
    :blank => result.source == :blank and result.target_kn is none
  }

  claim result.wind_kn.units == cell.wind and result.angle_deg.units == cell.angle
  claim result.readings == cell.count
  claim result.course == cell.course and result.made_good_kn?.units == cell.made_good()
  claim result.port_readings == cell.port.count and result.port_kn?.units == cell.port.speed
  claim result.starboard_readings == cell.starboard.count
    and result.starboard_kn?.units == cell.starboard.speed

  samples = bins.at(cell.place)
  summary = summarize(samples)
  CellRecord {
    wind_kn: Knots.units(cell.wind),
    angle_deg: Degrees.units(cell.angle),
    target_kn: knots(cell.target.speed()),
    source: kind_of(cell.target),
    readings: cell.count,
    spells: spells_in(samples).size,
    port_readings: cell.port.count,
    port_kn: knots(cell.port.speed),
    starboard_readings: cell.starboard.count,
    starboard_kn: knots(cell.starboard.speed),
    slowest_kn: knots(summary?.slowest),
    median_kn: knots(summary?.median),
    fastest_kn: knots(summary?.fastest),
    mean_wind_kn: knots(summary?.wind),
    mean_angle_deg: summary.map(it => Degrees.units(it.angle)),
    first_reading: summary.map(it => show.timestamp(it.spell.from)),
    last_reading: summary.map(it => show.timestamp(it.spell.to)),
    old_target_kn: knots(cell.old_speed),
    percentile: method.percentile,
    fewest_readings: method.least_readings,
    course: cell.course,
    made_good_kn: knots(cell.made_good()),
  }
}

pub fn evidence_file(records: [CellRecord]) -> Text {
  var out = csv.Writer.for_people(',')
  out.write_header<CellRecord>()
  for record in records {
    out.write_record(record) catch e { panic("a cell can be written: {e}") }
  }

  out.take_text()
}

// Comments for the top of a polar, so that it can be made again.
pub fn recipe(method: Method, calibration: Calibration, limits: Limits) -> Text {
  seconds = limits.damping_seconds
  damping = if seconds == 0 { "" } else { "! Damping: {seconds} s either side\n" }
  """
    ! The {show.ordinal(method.percentile)} percentile of boat speed, where a cell has {method.least_readings} readings or more
    ! Corrections: vane {show.angle_mark(calibration.vane)} deg, wind speed {calibration.wind_percent}%, boat speed {calibration.boat_percent}%
    ! Maneuvers: turns over {limits.turn_degrees} deg, with {limits.settle_seconds} s to settle
    ! Swings: wind {show.knots(limits.wind_swing)} kn and {show.angle_mark(limits.angle_swing)} deg, boat {show.knots(limits.speed_swing)} kn
    {damping}
    """
}

// What the polar for routing says of one wind: its angles and speeds, and which angles are marked.
data WindRow { wind: Mark, pairs: List<(Mark, Int)>, old: List<Mark>, blank: List<Mark> }

// The row has each cell's speed and mark, and no others.
spec fn WindRow.lists(self, cells: [Cell]) -> Bool {
  every angle: Mark {
    @old.has(angle) == any cell in cells { cell.angle == angle and cell.target is :old(_) }
      and @blank.has(angle) == any cell in cells { cell.angle == angle and cell.target is :blank }
      and every speed: Int {
        @pairs.has((angle, speed))
          == any cell in cells { cell.angle == angle and cell.target.speed() == some(speed) }
      }
  }
}

fn WindRow.new(wind: Mark, cells: [Cell]) -> WindRow {
  claim result.wind == wind and result.lists(cells)

  WindRow {
    wind,
    pairs: cells.filter_map(it => (it.angle, try it.target.speed())),
    old: cells.filter(it => it.target is :old(_)).map(it => it.angle),
    blank: cells.filter(it => it.target is :blank).map(it => it.angle),
  }
}

fn wind_rows(polar: Polar, grid: Grid) -> List<WindRow> {
  claim result.size == grid.winds.marks.size
  claim every column, row in result {
    row.wind == grid.winds.marks[column] and row.lists(polar.columns[column])
  }

  var rows = List<WindRow>()
  for column, wind in grid.winds.marks { rows.push(WindRow(wind, polar.columns[column])) }
  rows
}

// A cell is marked just when its readings are too few, and a router gets the table's own speed.
pub proof fn the_polar_for_routing_marks_each_thin_cell(
  bins: Bins,
  grid: Grid,
  old_polar: [OldTarget],
  method: Method,
  column: Size,
) {
  require column < grid.winds.marks.size

  spec polar = Polar(bins, grid, old_polar, method)
  claim if wind_rows(polar, grid) returns rows {
    written = rows[column]
    written.wind == grid.winds.marks[column] and every cell in polar.columns[column] {
      written.old.has(cell.angle) == (cell.target is :old(_))
        and written.blank.has(cell.angle) == (cell.target is :blank)
        and (written.old.has(cell.angle) or written.blank.has(cell.angle))
          == (bins.at(Place { column, angle: cell.angle }).size < method.least_readings)
        and every speed: Int {
          written.pairs.has((cell.angle, speed)) == (cell.target.speed() == some(speed))
        }
    }
  }
}

fn mark_line(wind: Mark, kind: TargetKind, angles: [Mark]) -> Text {
  if angles.is_empty() { return "" }
  listed = angles.map(it => show.angle_mark(it)).join(" ")
  "! {show.wind_mark(wind)} kn, too few readings, {kind.name} at {listed}\n"
}

// The speeds alone can't show whether a run that every wind has is a row too.
fn own_angle_line(wind: Mark, course: Course, grid: Grid) -> Text {
  angle = grid.own.get(wind, course) else return ""
  ending = if grid.angles.marks.has(angle) { ", also a row" } else { "" }
  "! {show.wind_mark(wind)} kn, {course.name} at {show.angle_mark(angle)}{ending}\n"
}

fn WindRow.speed_line(self) -> Text {
  if @pairs.is_empty() { return "" }
  listed = @pairs.map(((angle, speed)) => "{show.angle_mark(angle)}\t{show.knots(speed)}")
  "{show.wind_mark(@wind)}\t{listed.join("\t")}\n"
}

// A row for each wind speed, of angles and boat speeds. Unlike a grid, this layout has comments to
// carry the marks, and can leave out a blank where a grid would need a zero. `read_polar` finds the
// table's rows, columns, beats and runs again by those comments.
pub fn router_file(polar: Polar, grid: Grid) -> Text {
  var out = ""
  for row in wind_rows(polar, grid) {
    for course in Course.all { out.add(own_angle_line(row.wind, course, grid)) }
    out.add(mark_line(row.wind, :old, row.old))
    out.add(mark_line(row.wind, :blank, row.blank))
    out.add(row.speed_line())
  }

  out
}

// The wind and the angle that head a reading's cell, if it was kept.
fn cell_named(judged: Judged, grid: Grid) -> (Mark, Mark)? {
  claim if judged.verdict != :kept { result is none }
  claim if result is some((wind, angle)) {
    any column, mark in grid.winds.marks { mark == wind and grid.has(Place { column, angle }) }
  }

  if judged.verdict != :kept { return none }
  place = try grid.place_of(judged.sample)
  (grid.winds.marks[place.column], place.angle)
}

// The readings that name a cell are the very ones that the table counted in it.
pub proof fn the_file_of_readings_names_the_cells_that_counted_them(
  all: [Judged],
  grid: Grid,
  place: Place,
) {
  require grid.has(place)

  spec headings = (grid.winds.marks[place.column], place.angle)
  claim all.filter(it => cell_named(it, grid) == some(headings)).map(it => it.sample)
    == Bins(all, grid).at(place)
}

// Every reading after its corrections, with its verdict, and its cell if it was kept.
pub fn readings_file(all: [Judged], grid: Grid) -> Text {
  var out = "time,verdict,cell_wind_kn,cell_angle_deg,tack,boat_kn,true_wind_kn,true_angle_deg\r\n"
  for judged in all {
    sample = judged.sample
    cell = match cell_named(judged, grid) {
      some((wind, angle)) => "{show.wind_mark(wind)},{show.angle_mark(angle)}"
      none => ","
    }

    out.add("{show.timestamp(sample.time)},{judged.verdict.name},{cell},{sample.tack().name},")
    out.add("{show.knots(sample.boat_speed)},{show.knots(sample.true_speed)},")
    out.add("{show.angle_mark(sample.true_angle.abs())}\r\n")
  }

  out
}
