// Finds the beat and run angles that the boat really sailed.
import ./course { Course, OwnAngles }
import ./grid { Axis, Grid, Mark, Place }
import ./percentile { is_percentile, percentile }
import ./polar { Method }
import ./sieve { Judged }
import ./units { degree }
import ./wind { Sample }

// One wind's readings that a table could keep, whether or not the present one reaches them.
pub fn steady_in(all: [Judged], winds: Axis, column: Size) -> List<Sample> {
  require column < winds.marks.size
  claim result
    == all
      .filter(it => it.verdict is :kept | :off_table and winds.holds(column, it.sample.true_speed))
      .map(it => it.sample)

  (floor, ceiling) = (winds.twice_floor(column), winds.twice_ceiling(column))
  all
    .filter(it => it.verdict is :kept | :off_table and floor <= 2 * it.sample.true_speed < ceiling)
    .map(it => it.sample)
}

pub fn usual_angle(steady: [Sample], course: Course) -> Mark? {
  spec in_range =
    steady.filter(it => course.allows(it.true_angle.abs())).map(it => Int(it.true_angle.abs()))
  claim (result is none) == in_range.is_empty()
  claim if result is some(angle) {
    course.allows(angle) and angle % 10 == 0 and any median in in_range {
      is_percentile(median, in_range, 50) and angle - 5 <= median < angle + 5
    }
  }

  angles =
    steady.filter(it => course.allows(it.true_angle.abs())).map(it => Int(it.true_angle.abs()))
  ((try percentile(angles, 50)) + degree / 2) / degree * degree
}

// It's none if there's no such angle, or its cell wouldn't be measured.
pub fn sailed_angle(
  steady: [Sample],
  grid: Grid,
  column: Size,
  course: Course,
  method: Method,
) -> Mark? {
  require column < grid.winds.marks.size

  angle = try usual_angle(steady, course)
  tried = grid.with_own(grid.winds.marks[column], course, angle)
  count = steady.count(it => tried.place_of(it) == some(Place { column, angle }))
  if count >= method.least_readings { angle } else { none }
}

// The table's beats and runs, with each moved to the angle that was sailed if it can be.
pub fn sailed_angles(all: [Judged], grid: Grid, method: Method) -> OwnAngles {
  var moved = grid
  for column, wind in grid.winds.marks {
    steady = steady_in(all, grid.winds, column)
    for course in Course.all {
      angle = sailed_angle(steady, moved, column, course, method) else continue
      moved = moved.with_own(wind, course, angle)
    }
  }

  moved.own
}
