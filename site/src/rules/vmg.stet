// Velocity made good is the part of a boat's speed that's straight toward the wind or away from it.
import ./course { Course, OwnAngles }
import ./grid { Mark }
import ./polar { Cell, OldTarget, old_speed_at }

pub data Best { cell: Cell, made_good: Int }

// Old targets compete too, as they would in a routing program.
pub fn best_of(cells: [Cell], course: Course) -> Best? {
  candidates = cells.filter_map(cell => {
    speed = try cell.target.speed()
    made_good = course.made_good(cell.angle, speed)
    if made_good > 0 { Best { cell, made_good } } else { none }
  })

  candidates.max_by(it => it.made_good)
}

// An old polar's beats and runs, which are the best of each wind's targets that have no row.
pub fn best_angles(old_polar: [OldTarget], rows: [Mark]) -> OwnAngles {
  spare = old_polar.filter(it => not rows.has(it.angle))
  var own = OwnAngles {}
  for wind in Set.of(spare.map(it => it.wind)) {
    for course in Course.all {
      if best_angle(spare, wind, course) is some(angle) { own.set(wind, course, angle) }
    }
  }

  own
}

// A second speed for one angle is never used, so it doesn't compete.
fn best_angle(targets: [OldTarget], wind: Mark, course: Course) -> Mark? {
  in_range = targets.filter(it => it.wind == wind and course.allows(it.angle))
  usable = in_range.filter(it => old_speed_at(in_range, wind, it.angle) == some(Int(it.speed)))
  usable.max_by(it => (course.made_good(it.angle, it.speed), it.angle))?.angle
}
