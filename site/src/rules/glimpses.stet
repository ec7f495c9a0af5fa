// Headings and wind angles that are in no reading, but may still show a maneuver.
import ./sieve { longest_silence }
import ./units { Angle, Bearing, angle_of, signed_turn, turn_between }

// It came after one second and before another. The wind angle is the apparent one, as it was
// logged.
pub data Glimpse { after: Int, before: Int, heading: Bearing?, wind_angle: Angle? }
  where before - after <= longest_silence

// Whether the time from `start` to `end` reaches in between its two seconds.
pub fn Glimpse.meets(self, start: Int, end: Int) -> Bool { @after < end and start < @before }

pub type Glimpses { pub readonly in_order: List<Glimpse> }
  claim every later in 0..@in_order.size {
    every earlier in 0..later { @in_order[earlier].after <= @in_order[later].after }
  }

pub fn Glimpses.new(given: [Glimpse]) -> Glimpses {
  claim is_permutation(result.in_order, given)

  Glimpses { in_order: given.sorted_by(it => it.after) }
}

// All that meet a stretch of time, and perhaps a few from just before it.
pub fn Glimpses.near(self, start: Int, end: Int) -> [Glimpse] {
  require start <= end
  claim every glimpse in result { @in_order.has(glimpse) }
  claim every glimpse in @in_order {
    if glimpse.meets(start, end) { result.has(glimpse) }
  }

  from = @in_order.partition_point(it => it.after <= start - longest_silence)
  to = @in_order.partition_point(it => it.after < end)
  @in_order[from..to]
}

// What any number of lines showed between the same two seconds. The wind angles run from 0° to
// 360°.
pub fn glimpses_of(
  headings: [Bearing],
  wind_angles: [Bearing],
  after: Int,
  before: Int,
) -> List<Glimpse> {
  require before - after <= longest_silence

  (outer_headings, outer_angles) = (outermost(headings), outermost(wind_angles))
  List.filled_by(max(outer_headings.size, outer_angles.size), at => Glimpse {
    after,
    before,
    heading: outer_headings.get(at),
    wind_angle: outer_angles.get(at).map(it => angle_of(i32(it))),
  })
}

spec fn are_within(headings: [Bearing], widest: Int) -> Bool {
  every a in headings {
    every b in headings { turn_between(a, b) <= widest }
  }
}

spec fn is_to_port(tenths: Int) -> Bool { (tenths + 3600) % 3600 > 1800 }

// A compass may speak ten times a second. The first of its directions, and the furthest from that
// on each side, show any maneuver that the rest do. One that's just opposite is on neither side.
fn outermost(directions: [Bearing]) -> List<Bearing> {
  claim every direction in result { directions.has(direction) }
  claim every widest in 0..=300 {
    if are_within(result, widest) { are_within(directions, widest) }
  }

  claim every vane in -300..=300 {
    every direction in directions {
      any kept in result { is_to_port(kept + vane) == is_to_port(direction + vane) }
    }
  }

  first = directions.first() else return []
  opposite = (first + 1800) % 3600
  var left = first, right = first
  for done, direction in directions {
    invariant directions.has(left) and directions.has(right)
    invariant signed_turn(first, left) <= 0 <= signed_turn(first, right) < 1800
    invariant every i in 0..done {
      directions[i] == opposite
        or signed_turn(first, left)
          <= signed_turn(first, directions[i])
          <= signed_turn(first, right)
    }

    turn = signed_turn(first, direction)
    if turn < signed_turn(first, left) { left = direction }
    if signed_turn(first, right) < turn < 1800 { right = direction }
  }

  var outer: List<Bearing> = [first]
  if left != first { outer.push(left) }
  if right != first { outer.push(right) }
  if directions.has(opposite) { outer.push(opposite) }
  prove outer.has(first) and outer.has(left) and outer.has(right)

  // Each side is half a circle, so whatever lies between two directions on it is on it too.
  prove every vane in -300..=300 {
    every direction in directions {
      side = is_to_port(direction + vane)
      direction == opposite
        or is_to_port(first + vane) == side
        or is_to_port(left + vane) == side
        or is_to_port(right + vane) == side
    }
  }

  outer
}

test outermost {
  []                       => []
  [900, 900]               => [900]
  [10, 3590, 30, 3580, 20] => [10, 3580, 30]
  [1800, 0, 2700]          => [1800, 2700, 0]
}
