// Speeds and angles are whole numbers, so that the rules about them are exact.

// A speed in hundredths of a knot.
pub type Speed = Int where 0 <= it <= 100_000

// Tenths of a degree, clockwise from north.
pub type Bearing = Int where 0 <= it < 3600

// Tenths of a degree off the bow. It's negative to port, and positive to starboard.
pub type Angle = Int where -1800 < it <= 1800

// Seconds since 1970 began, up to the end of the year 9999.
pub type Time = Int where 0 <= it <= 253_402_300_799

pub const knot = 100
pub const degree = 10

pub fn bearing_of(tenths: i32) -> Bearing { Int(tenths).floor_mod(3600) }

pub fn angle_of(tenths: i32) -> Angle {
  claim (result - tenths) % 3600 == 0

  bearing = bearing_of(tenths)
  if bearing > 1800 { bearing - 3600 } else { bearing }
}

// How far a boat turns between two headings, if it goes the short way round.
pub fn turn_between(from: Bearing, to: Bearing) -> Int {
  claim 0 <= result <= 180 * degree
  claim (from + result) % 3600 == to or (to + result) % 3600 == from

  apart = (from - to).abs()
  min(apart, 3600 - apart)
}

// The same, but negative for a turn to port.
pub fn signed_turn(from: Bearing, to: Bearing) -> Angle {
  claim result.abs() == turn_between(from, to)

  turn = to - from
  if turn > 1800 { turn - 3600 } else if turn <= -1800 { turn + 3600 } else { turn }
}

test angle_of {
  0     => 0
  1800  => 1800
  -1800 => 1800
  3200  => -400
  -3650 => -50
}

test turn_between {
  3550, 50 => 100
  50, 3550 => 100
  900, 450 => 450
  0, 1800  => 1800
}
