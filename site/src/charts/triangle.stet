// The wind triangle for one reading, seen from above with the bow at the top.
import ./rose { Point }
import ../rules/wind { Sample }

const room = 190.0

// Each wind blows from the first of its corners to the second. The apparent wind goes straight from
// `source` to `boat`, and the true wind and the headwind get there by way of `ahead`.
data Corners { boat: Point, ahead: Point, source: Point }

fn corners_of(sample: Sample) -> Corners {
  radians = (F64(sample.apparent_angle) / 10.0).to_radians()
  (x, y) = (F64(sample.apparent_speed) * radians.sin(), -F64(sample.apparent_speed) * radians.cos())
  ahead_y = -F64(sample.boat_speed)
  (top, bottom) = (min(y, ahead_y), max(y, 0.0))
  scale = room / max(max(x.abs(), bottom - top), 1.0)
  middle_y = (top + bottom) / 2.0
  Corners {
    boat: Point { x: -x / 2.0 * scale, y: -middle_y * scale },
    ahead: Point { x: -x / 2.0 * scale, y: (ahead_y - middle_y) * scale },
    source: Point { x: x / 2.0 * scale, y: (y - middle_y) * scale },
  }
}

fn arrow(from: Point, to: Point) -> Text {
  back = (from.y - to.y).atan2(from.x - to.x)
  barbs = [back - 0.4, back + 0.4].map(it => "M{to.x} {to.y}l{11.0 * it.cos()} {11.0 * it.sin()}")
  "M{from.x} {from.y}L{to.x} {to.y}{barbs.join("")}"
}

pub view Triangle(sample: Sample) {
  corners = corners_of(sample)

  <svg class="triangle" viewBox="-140 -115 280 260" role="img" aria-label="The wind triangle">
    <path
      class="hull"
      d="M{corners.boat.x} {corners.boat.y}m0 2c11 12 11 30 7 42h-14c-4 -12 -4 -30 7 -42z"
    />
    <path class="boat_speed" d={arrow(corners.ahead, corners.boat)}/>
    <path class="apparent_speed" d={arrow(corners.source, corners.boat)}/>
    <path class="true_speed" d={arrow(corners.source, corners.ahead)}/>
  </svg>
}

test "a beam reach on port has its true wind square from the left" {
  sample = Sample {
    time: 0,
    engine: :off,
    heading: 0,
    boat_speed: 600,
    apparent_speed: 1000,
    apparent_angle: -531,
    true_speed: 800,
    true_angle: -900,
  }

  corners = corners_of(sample)
  expect corners.source.x.is_near(-95.0, 0.01) and corners.ahead.x.is_near(95.0, 0.01)
  expect (corners.source.y - corners.ahead.y).abs() < 0.5 and corners.ahead.y < corners.boat.y
}
