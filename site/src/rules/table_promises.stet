// The rules about the table's cells, beats, runs and old targets that span several stages.
import ./bins { Bins, belongs }
import ./course { Course, OwnAngles }
import ./grid { Grid, Mark, Place }
import ./polar { Method, OldTarget, Polar, fate_of }
import ./sailed { sailed_angle, steady_in, usual_angle }
import ./sieve { Judged, Limits, Spell, sift }
import ./wind { Passage, Sample }

// So a cell that two rows show can't be counted, or exported, twice.
pub proof fn the_table_has_each_cell_once(
  bins: Bins,
  grid: Grid,
  old_polar: [OldTarget],
  method: Method,
  column: Size,
) {
  require column < grid.winds.marks.size

  spec cells = Polar(bins, grid, old_polar, method).columns[column]
  claim every angle: Mark {
    grid.has(Place { column, angle }) == any cell in cells { cell.place == Place { column, angle } }
  }

  claim every later in 0..cells.size {
    every earlier in 0..later { cells[earlier].angle < cells[later].angle }
  }
}

pub proof fn a_wind_with_no_beat_or_run_goes_by_its_rows(grid: Grid, column: Size, sample: Sample) {
  require column < grid.winds.marks.size
  require Course.all.all(course => grid.own.get(grid.winds.marks[column], course) is none)
  claim every row, angle in grid.angles.marks {
    (grid.place_of(sample) == some(Place { column, angle }))
      == (grid.angles.holds(row, sample.true_angle.abs())
        and grid.winds.holds(column, sample.true_speed))
  }
}

pub proof fn giving_a_wind_an_angle_loses_no_reading(
  passage: Passage,
  limits: Limits,
  struck: [Spell],
  grid: Grid,
  wind: Mark,
  course: Course,
  angle: Mark,
) {
  require course.allows(angle), grid.own.get(wind, course) is none

  spec after = sift(passage, limits, struck, grid.with_own(wind, course, angle))
  claim every at, judged in sift(passage, limits, struck, grid) {
    if judged.verdict == :kept { after[at] == judged }
  }
}

// Whether a reading would count in a cell, whichever table it was sifted for.
spec fn would_count(judged: Judged, grid: Grid, place: Place) -> Bool {
  judged.verdict is :kept | :off_table and grid.place_of(judged.sample) == some(place)
}

// One sifting foretells what a cell will have after another.
proof fn foretell(first: [Judged], second: [Judged], grid: Grid, place: Place) {
  require first.size == second.size
  require every at, judged in first {
    judged.sample == second[at].sample
      and would_count(judged, grid, place) == belongs(second[at], grid, place)
  }

  claim second.filter(it => belongs(it, grid, place)).map(it => it.sample)
    == first.filter(it => would_count(it, grid, place)).map(it => it.sample)

  if first.size > 0 { foretell(first[1..], second[1..], grid, place) }
}

proof fn sift_again(
  passage: Passage,
  limits: Limits,
  struck: [Spell],
  grid: Grid,
  changed: Grid,
  place: Place,
) {
  spec first = sift(passage, limits, struck, grid)
  spec second = sift(passage, limits, struck, changed)
  claim Bins(second, changed).at(place)
    == first.filter(it => would_count(it, changed, place)).map(it => it.sample)

  foretell(first, second, changed, place)
}

proof fn same_readings(
  passage: Passage,
  limits: Limits,
  struck: [Spell],
  grid: Grid,
  changed: Grid,
  place: Place,
) {
  require every sample: Sample {
    (changed.place_of(sample) == some(place)) == (grid.place_of(sample) == some(place))
  }

  spec first = sift(passage, limits, struck, grid)
  claim Bins(sift(passage, limits, struck, changed), changed).at(place)
    == Bins(first, grid).at(place)

  sift_again(passage, limits, struck, grid, changed, place)
  prove every it in first { would_count(it, changed, place) == belongs(it, grid, place) }
}

// This holds whether the angle is new or has moved.
pub proof fn one_winds_angle_changes_no_other_winds_cells(
  passage: Passage,
  limits: Limits,
  struck: [Spell],
  grid: Grid,
  old_polar: [OldTarget],
  method: Method,
  wind: Mark,
  course: Course,
  angle: Mark,
  column: Size,
) {
  require course.allows(angle), column < grid.winds.marks.size, grid.winds.marks[column] != wind

  spec changed = grid.with_own(wind, course, angle)
  spec before = Bins(sift(passage, limits, struck, grid), grid)
  spec after = Bins(sift(passage, limits, struck, changed), changed)
  claim every place: Place {
    if place.column == column { after.at(place) == before.at(place) }
  }

  claim Polar(after, changed, old_polar, method).columns[column]
    == Polar(before, grid, old_polar, method).columns[column]

  prove every place: Place {
    if place.column == column { after.at(place) == before.at(place) }
  } by {
    if place.column == column { same_readings(passage, limits, struck, grid, changed, place) }
  }

  prove changed.angles_in(column) == grid.angles_in(column)
}

proof fn count_in_one_wind(all: [Judged], grid: Grid, place: Place) {
  require place.column < grid.winds.marks.size
  claim steady_in(all, grid.winds, place.column).count(it => grid.place_of(it) == some(place))
    == all.count(it => would_count(it, grid, place))

  if all.size > 0 { count_in_one_wind(all[1..], grid, place) }
}

// The count here is the one that the table has once the log has been sifted again.
pub proof fn a_sailed_angle_is_taken_just_if_its_cell_is_then_measured(
  passage: Passage,
  limits: Limits,
  struck: [Spell],
  grid: Grid,
  method: Method,
  column: Size,
  course: Course,
  angle: Mark,
) {
  require column < grid.winds.marks.size, course.allows(angle)

  spec steady = steady_in(sift(passage, limits, struck, grid), grid.winds, column)
  spec moved = grid.with_own(grid.winds.marks[column], course, angle)
  spec counted = Bins(sift(passage, limits, struck, moved), moved).at(Place { column, angle })
  claim (sailed_angle(steady, grid, column, course, method) == some(angle))
    == (usual_angle(steady, course) == some(angle) and counted.size >= method.least_readings)

  spec place = Place { column, angle }
  spec all = sift(passage, limits, struck, grid)
  sift_again(passage, limits, struck, grid, moved, place)
  count_in_one_wind(all, moved, place)
}

// The page warns of each old target whose fate is `has_no_cell` or `is_outranked`.
pub proof fn an_old_target_is_in_the_table_or_is_warned_of(
  bins: Bins,
  grid: Grid,
  old_polar: [OldTarget],
  old_angles: OwnAngles,
  method: Method,
  known: OldTarget,
) {
  require old_polar.has(known)

  spec polar = Polar(bins, grid, old_polar, method)
  spec fate = fate_of(known, old_polar, grid, polar.replaced(old_polar, old_angles))
  claim (fate is :has_a_cell | :is_outranked) == any cells in polar.columns {
    any cell in cells { cell.wind == known.wind and cell.angle == known.angle }
  }

  // The only one that's left out with no warning is an old beat or run that has been measured anew.
  claim if fate == :is_replaced {
    any cells in polar.columns {
      any cell in cells {
        cell.wind == known.wind
          and cell.target is :measured(_)
          and cell.course is some(course)
          and old_angles.get(known.wind, course) == some(known.angle)
      }
    }
  }

  claim every cells in polar.columns {
    every cell in cells {
      if cell.wind == known.wind and cell.angle == known.angle {
        (fate == :has_a_cell) == (cell.old_speed == some(Int(known.speed)))
          and if fate == :has_a_cell {
            cell.target is :measured(_) or cell.target == :old(known.speed)
          }
      }
    }
  }
}
