// The geometry of a polar diagram. The wind blows down from the top, a point's direction from the
// middle is its wind angle, and its distance is its boat speed.
import ../rules/polar { Cell }
import ../rules/wind { Sample }

pub const radius = 280.0

const most_dots = 2500
const steps_between_rows = 6

// The outermost ring, and the step between rings, in knots.
pub data Scale { top: Int, step: Int }

pub fn Scale.fitting(speeds: [Int]) -> Scale {
  knots = max((speeds.max() else 0).ceil_div(100), 4)
  step = if knots <= 7 { 1 } else if knots <= 16 { 2 } else { 5 * knots.ceil_div(40) }
  Scale { top: knots.ceil_div(step) * step, step }
}

pub data Point { x: F64, y: F64 }

// `angle` is in tenths of a degree, with starboard to the right, and `speed` is in hundredths.
pub fn Scale.point(self, angle: Int, speed: Int) -> Point {
  distance = radius * F64(speed) / F64(@top * 100)
  radians = (F64(angle) / 10.0).to_radians()
  Point {
    x: (distance * radians.sin()).round_to(1) + 0.0,
    y: 0.0 - (distance * radians.cos()).round_to(1),
  }
}

// A path from one row's speed to the next's, which bends as the rings do.
pub fn Scale.arc(self, from: (Int, Int), to: (Int, Int)) -> Text {
  var path = ""
  for step in 0..=steps_between_rows {
    point = @point(
      from.0 + (to.0 - from.0) * step / steps_between_rows,
      from.1 + (to.1 - from.1) * step / steps_between_rows,
    )
    path.add("{if step == 0 { "M" } else { "L" }}{point.x} {point.y}")
  }

  path
}

// Joins each two neighboring cells that `is_joined` accepts and that both have a speed, so a curve
// never bridges a blank. `side` is 1 to draw on the right, and -1 on the left.
pub fn Scale.curve(
  self,
  cells: [Cell],
  speed_of: fn(Cell) -> Int?,
  is_joined: fn(Cell, Cell) -> Bool,
  side: Int = 1,
) -> Text {
  var path = ""
  for row in 1..cells.size {
    (upper, lower) = (cells[row - 1], cells[row])
    if is_joined(upper, lower) and (speed_of(upper), speed_of(lower)) is (some(from), some(to)) {
      path.add(@arc((side * upper.angle, from), (side * lower.angle, to)))
    }
  }

  path
}

// One path with a dot for each reading, or for an even selection if there are thousands.
pub fn Scale.cloud(self, samples: [Sample], side: Int = 1) -> Text {
  var path = ""
  for i, sample in samples {
    if i % samples.size.ceil_div(most_dots) != 0 or sample.boat_speed > @top * 110 { continue }
    point = @point(side * sample.true_angle.abs(), sample.boat_speed)
    path.add("M{point.x} {point.y}h0")
  }

  path
}

expect Scale.fitting([]) == Scale { top: 4, step: 1 }
expect Scale.fitting([640, 1001]) == Scale { top: 12, step: 2 }
expect Scale { top: 10, step: 2 }.point(900, 500) == Point { x: 140.0, y: 0.0 }
expect Scale { top: 10, step: 2 }.point(-300, 1000) == Point { x: -140.0, y: -242.5 }
