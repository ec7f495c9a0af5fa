// Turns each cell's readings into a target, or falls back on the old polar.
import ./bins { Bins }
import ./course { Course, OwnAngles }
import ./grid { Grid, Mark, Place }
import ./percentile { Percentile, is_percentile, percentile }
import ./units { Speed }
import ./wind { Sample, Tack }

pub type LeastReadings = Int where 1 <= it <= 100_000, "Give a number from 1 to 100,000."

pub data Method { percentile: Percentile = 75, least_readings: LeastReadings = 60 }

pub data OldTarget { wind: Mark, angle: Mark, speed: Speed }

// A speed can't be had without its mark, so nothing can show an old target as a new one by
// accident.
pub type Target = measured(Int) | old(Int) | blank

pub fn Target.speed(self) -> Int? {
  match self {
    :measured(speed) | :old(speed) => speed
    :blank => none
  }
}

// What some readings say. There's no speed if they're too few.
pub data Finding { count: Size, speed: Int? }

pub data Cell {
  place: Place,
  wind: Mark,
  angle: Mark,
  course: Course?,
  count: Size,
  target: Target,
  old_speed: Int?,
  port: Finding,
  starboard: Finding,
}

pub fn Cell.on(self, tack: Tack) -> Finding {
  if tack == :port { @port } else { @starboard }
}

// How much faster starboard is than port, if each has enough readings of its own.
pub fn Cell.starboard_lead(self) -> Int? { (try @starboard.speed) - (try @port.speed) }

// How much faster a measured target is than the old one.
pub fn Cell.gain(self) -> Int? {
  :measured(speed) = @target else return none
  speed - (try @old_speed)
}

// What a beat's or a run's target makes good.
pub fn Cell.made_good(self) -> Int? { (try @course).made_good(@angle, try @target.speed()) }

pub fn speeds_of(samples: [Sample]) -> List<Int> { samples.map(it => Int(it.boat_speed)) }

spec fn is_found_in(finding: Finding, samples: [Sample], method: Method) -> Bool {
  finding.count == samples.size
    and (finding.speed is none) == (samples.size < method.least_readings)
    and if finding.speed is some(speed) {
      is_percentile(speed, samples.map(it => Int(it.boat_speed)), method.percentile)
    }
}

fn finding_in(samples: [Sample], method: Method) -> Finding {
  claim is_found_in(result, samples, method)

  if samples.size < method.least_readings { return Finding { count: samples.size, speed: none } }
  Finding { count: samples.size, speed: percentile(speeds_of(samples), method.percentile) }
}

// The old polar isn't interpolated. It has to give this very wind and angle.
pub fn old_speed_at(old_polar: [OldTarget], wind: Mark, angle: Mark) -> Int? {
  claim (result is none) == every it in old_polar { it.wind != wind or it.angle != angle }
  claim if result is some(speed) {
    any it in old_polar { it.wind == wind and it.angle == angle and it.speed == speed }
  }

  for known in old_polar {
    if known.wind == wind and known.angle == angle { return known.speed }
  }

  none
}

// The old polar's beat or run, if this cell is the same wind's and is measured at another angle.
pub fn Cell.replaces(self, old_polar: [OldTarget], old_angles: OwnAngles) -> OldTarget? {
  angle = try old_angles.get(@wind, try @course)
  if @target is not :measured(_) or angle == @angle { return none }
  old_polar.first_where(it => it.wind == @wind and it.angle == angle)
}

// Of two speeds for one wind and angle, the first is used, and the second `is_outranked`.
pub type OldFate = has_a_cell | has_no_cell | is_outranked | is_replaced

pub fn fate_of(
  known: OldTarget,
  old_polar: [OldTarget],
  grid: Grid,
  replaced: [OldTarget],
) -> OldFate {
  column = grid.winds.marks.find(known.wind) else return :has_no_cell
  if not grid.has(Place { column, angle: known.angle }) {
    return if replaced.has(known) { :is_replaced } else { :has_no_cell }
  }

  speed = old_speed_at(old_polar, known.wind, known.angle)
  if speed == some(Int(known.speed)) { :has_a_cell } else { :is_outranked }
}

// What the brief asks of a cell, given the readings that fall in it.
pub spec fn is_faithful(
  cell: Cell,
  samples: [Sample],
  old_polar: [OldTarget],
  method: Method,
) -> Bool {
  cell.count == samples.size
    and cell.port.count + cell.starboard.count == cell.count
    and is_found_in(cell.port, samples.filter(it => it.true_angle < 0), method)
    and is_found_in(cell.starboard, samples.filter(it => it.true_angle >= 0), method)
    and match cell.target {
      :measured(speed) => samples.size >= method.least_readings
        and is_percentile(speed, samples.map(it => Int(it.boat_speed)), method.percentile)
      :old(speed) => samples.size < method.least_readings and any it in old_polar {
        it.wind == cell.wind and it.angle == cell.angle and it.speed == speed
      }
      :blank => samples.size < method.least_readings
        and every it in old_polar { it.wind != cell.wind or it.angle != cell.angle }
    }
}

fn cell_at(
  place: Place,
  wind: Mark,
  course: Course?,
  samples: [Sample],
  old_polar: [OldTarget],
  method: Method,
) -> Cell {
  claim result.place == place and result.course == course
  claim result.wind == wind and result.angle == place.angle
  claim is_faithful(result, samples, old_polar, method)
  claim result.old_speed == old_speed_at(old_polar, result.wind, result.angle)
  claim if result.target is :old(speed) { result.old_speed == some(speed) }

  angle = place.angle
  old_speed = old_speed_at(old_polar, wind, angle)
  target: Target = match (finding_in(samples, method).speed, old_speed) {
    (some(speed), _) => :measured(speed)
    (none, some(speed)) => :old(speed)
    (none, none) => :blank
  }

  Cell {
    place,
    wind,
    angle,
    course,
    count: samples.size,
    target,
    old_speed,
    port: finding_in(samples.filter(it => it.true_angle < 0), method),
    starboard: finding_in(samples.filter(it => it.true_angle >= 0), method),
  }
}

// There's a column for each wind speed, with its cells in rising order of angle.
pub data Polar { columns: List<List<Cell>> }

pub fn Polar.new(bins: Bins, grid: Grid, old_polar: [OldTarget], method: Method) -> Polar {
  claim result.columns.size == grid.winds.marks.size
  claim every column, cells in result.columns {
    cells.size == grid.angles_in(column).size and every at, cell in cells {
      cell.place == Place { column, angle: cell.angle }
        and cell.wind == grid.winds.marks[column]
        and cell.angle == grid.angles_in(column)[at]
        and cell.course == grid.course_at(cell.place)
        and is_faithful(cell, bins.at(cell.place), old_polar, method)
        and cell.old_speed == old_speed_at(old_polar, cell.wind, cell.angle)
        and if cell.target is :old(speed) { cell.old_speed == some(speed) }
    }
  }

  // A cell depends on no readings but its own.
  claim every cells in result.columns {
    every cell in cells {
      cell == cell_at(cell.place, cell.wind, cell.course, bins.at(cell.place), old_polar, method)
    }
  }

  var columns = List<List<Cell>>()
  for column, wind in grid.winds.marks {
    var cells = List<Cell>()
    for angle in grid.angles_in(column) {
      place = Place { column, angle }
      cells.push(cell_at(place, wind, grid.course_at(place), bins.at(place), old_polar, method))
    }

    columns.push(cells)
  }

  Polar { columns }
}

// Each cell once, by angle and then by wind.
pub fn Polar.cells(self) -> List<Cell> {
  var by_angle = Map<Mark, List<Cell>>()
  for cells in @columns {
    for cell in cells { by_angle.get_or_insert(cell.angle, []).push(cell) }
  }

  // In Chromium, any sort here made the percentiles' sorts slower, and so every slider.
  var all = List<Cell>()
  for angle in 0..=(by_angle.keys().max() else 0) {
    if by_angle.get(angle) is some(cells) { all.extend(cells) }
  }

  all
}

pub fn Polar.at(self, place: Place) -> Cell? {
  (try @columns.get(place.column)).first_where(cell => cell.angle == place.angle)
}

pub fn Polar.replaced(self, old_polar: [OldTarget], old_angles: OwnAngles) -> List<OldTarget> {
  @columns.flat_map(cells => cells.filter_map(cell => cell.replaces(old_polar, old_angles)))
}
