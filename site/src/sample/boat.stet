// An invented 38-foot racing yacht.
import ../rules/course { Course, OwnAngles }
import ../rules/grid { Mark, usual_angles, usual_winds }
import ../rules/polar { OldTarget }

const winds = [0.0, 6.0, 8.0, 10.0, 12.0, 14.0, 16.0, 20.0, 40.0]
const angles = [0.0, 30.0, 40.0, 52.0, 75.0, 90.0, 110.0, 135.0, 150.0, 180.0]

const speeds = [
  [0.0, 0.0, 0.0, 0.0, 0.0, 0.0, 0.0, 0.0, 0.0],
  [0.0, 3.1, 4.0, 4.7, 5.2, 5.5, 5.7, 5.8, 5.8],
  [0.0, 4.3, 5.3, 6.0, 6.5, 6.8, 7.0, 7.2, 7.2],
  [0.0, 5.2, 6.2, 6.9, 7.3, 7.6, 7.8, 8.1, 8.1],
  [0.0, 5.8, 6.8, 7.5, 8.0, 8.4, 8.7, 9.3, 9.9],
  [0.0, 5.8, 6.9, 7.7, 8.3, 8.8, 9.2, 10.0, 11.0],
  [0.0, 5.6, 6.8, 7.7, 8.4, 9.0, 9.6, 10.8, 13.0],
  [0.0, 4.7, 6.0, 7.1, 7.9, 8.7, 9.5, 11.2, 14.0],
  [0.0, 3.9, 5.1, 6.2, 7.1, 7.9, 8.7, 10.3, 14.0],
  [0.0, 3.0, 4.0, 5.0, 5.9, 6.7, 7.5, 8.8, 12.0],
]

// The mark just below a value, and the share of the way from it to the next.
fn between(marks: [F64], value: F64) -> (Int, F64) {
  below = (marks.partition_point(mark => mark <= value) - 1).clamp(0, marks.size - 2)
  (below, (value - marks[below]) / (marks[below + 1] - marks[below]))
}

fn blend(from: F64, to: F64, share: F64) -> F64 { from + (to - from) * share }

// How fast she really sails, in knots, which is what the pipeline should find out. Her rig is a
// little out of tune, which costs her speed upwind on port.
pub fn real_speed(wind_knots: F64, degrees: F64) -> F64 {
  (column, across) = between(winds, wind_knots)
  (row, down) = between(angles, degrees.abs())
  tune = if -65.0 < degrees < 0.0 { 0.97 } else { 1.0 }
  tune * blend(
    blend(speeds[row][column], speeds[row][column + 1], across),
    blend(speeds[row + 1][column], speeds[row + 1][column + 1], across),
    down,
  )
}

// Her designer has her point higher, and run deeper, as the wind builds.
pub fn designer_angles() -> OwnAngles {
  var own = OwnAngles {}
  for column, wind in usual_winds {
    own.set(wind, :beat, [435, 420, 410, 390, 380, 375, 370][column])
    own.set(wind, :run, [1410, 1430, 1450, 1470, 1530, 1560, 1580][column])
  }

  own
}

// Her designer was too hopeful upwind, and too modest on a reach.
fn designer_target(wind: Mark, angle: Mark) -> OldTarget {
  (knots, degrees) = (F64(wind) / 100.0, F64(angle) / 10.0)
  hope = 1.0 + 0.07 * (degrees * 1.5).to_radians().cos() + 0.03 - 0.001 * knots
  speed = (real_speed(knots, degrees) * hope * 100.0).to_int_clamped(0, 2000)
  OldTarget { wind, angle, speed }
}

// Its rows stop at 150°.
pub fn designer_polar() -> List<OldTarget> {
  own = designer_angles()
  usual_winds.flat_map(wind => {
    given = usual_angles.filter(it => it <= 1500) + Course.all.filter_map(it => own.get(wind, it))
    given.map(angle => designer_target(wind, angle))
  })
}
