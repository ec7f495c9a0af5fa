// The first four are triangles with sides of 3, 4 and 5.
test true_wind {
  1000, 531, 600  => (800, 900)
  1000, -531, 600 => (800, -900)
  800, 900, 600   => (1000, 1269)
  800, -900, 600  => (1000, -1269)
  1500, 0, 500    => (1000, 0)
  400, 1800, 600  => (1000, 1800)
  0, 0, 600       => (600, 1800)
  1200, 450, 0    => (1200, 450)
}

type Breeze = Int where 400 <= it <= 4000
type Pace = Int where 100 <= it <= 2000
type OffTheBow = Int where 100 <= it <= 1700

test "true wind is further aft, on the same side, and obeys the law of cosines" (
  speed: Breeze,
  angle: OffTheBow,
  boat: Pace,
) {
  (true_speed, true_angle) = true_wind(speed, angle, boat)
  cosine = (F64(angle) / 10.0).to_radians().cos()
  expected = (F64(speed * speed + boat * boat) - 2.0 * F64(speed * boat) * cosine).sqrt()
  expect (F64(true_speed) - expected).abs() <= 0.501
  expect true_angle >= angle
  expect true_wind(speed, -angle, boat) == (true_speed, -true_angle)
}

// No proof looks inside `true_wind`, so this goes the other way, from every angle on both tacks.
test "true wind and the boat's motion add up to the wind that was felt" {
  for speed in [0, 30, 600, 1800, 10_000] {
    for boat in [0, 50, 600, 2500] {
      for angle in -1799..=1800 {
        (true_speed, true_angle) = true_wind(speed, angle, boat)
        (felt, found) = ((F64(angle) / 10.0).to_radians(), (F64(true_angle) / 10.0).to_radians())
        ahead = F64(true_speed) * found.cos() + F64(boat) - F64(speed) * felt.cos()
        abeam = F64(true_speed) * found.sin() - F64(speed) * felt.sin()

        // Rounding moves the speed by up to half a unit, and the angle by up to 0.05°.
        expect ahead.hypot(abeam) <= 0.501 + F64(true_speed + 1) * (0.05).to_radians()

        // A wind that rounds to dead astern has no side, and counts as starboard.
        if speed > 0 and true_angle != 1800 { expect (true_angle < 0) == (angle < 0) }
      }
    }
  }
}

test "the sensors are corrected before true wind is worked out" {
  reading = Reading {
    time: 7,
    boat_speed: 500,
    wind_speed: 1000,
    wind_angle: -950,
    heading: 100,
    engine: :off,
  }

  calibration = Calibration { vane: 50, wind_percent: -20, boat_percent: 20 }
  sample = Passage(Track([reading]), calibration).samples[0]
  expect (sample.boat_speed, sample.apparent_speed, sample.apparent_angle) == (600, 800, -900)
  expect (sample.true_speed, sample.true_angle, sample.tack()) == (1000, -1269, Tack.port)
  expect sample.wind_direction() == 2431
}
