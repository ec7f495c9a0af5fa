// Velocity made good is the part of a boat's speed that's straight toward the wind or away from it.
import ./course { Course }
import ./polar { Cell }

pub data Best { cell: Cell, made_good: Int }

// Only measured cells compete, since an old target says nothing of these readings.
pub fn best_of(cells: [Cell], course: Course) -> Best? {
  candidates = cells.filter_map(cell => {
    :measured(speed) = cell.target else return none
    made_good = course.made_good(cell.angle, speed)
    if made_good > 0 { Best { cell, made_good } } else { none }
  })

  candidates.max_by(it => it.made_good)
}
