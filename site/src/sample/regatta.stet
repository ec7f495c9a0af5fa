// Simulates three days of racing, so that the page has something to show before a log is pasted.
import random { Rng }
import ./boat { real_speed }
import ../rules/track { Reading }
import ../rules/units { Speed, Time, angle_of, bearing_of }

const step_seconds = 2

// Her wind vane reads this many degrees too far to starboard.
pub const vane_error = 3.0

pub table Day | title: Str             | start: Time   | morning_wind: F64 | evening_wind: F64 {
  friday      | "Friday, light air"    | 1_781_254_800 | 5.5               | 10.5
  saturday    | "Saturday, sea breeze" | 1_781_341_200 | 9.5               | 15.0
  sunday      | "Sunday, fresh"        | 1_781_427_600 | 13.5              | 17.5
}

pub type Doing = moored | motoring | turning | sailing

// What the instruments logged, and what the boat was really doing.
pub data Instant { reading: Reading, doing: Doing }

type Simulation {
  day: Day,
  rng: Rng,
  seconds: Int = 0,
  gust: F64 = 0.0,
  shift: F64 = 0.0,
  trim: F64 = 0.0,
  wander: F64 = 0.0,
  wind_angle: F64 = 20.0,
  boat_speed: F64 = 0.0,
  instants: List<Instant> = [],
}

pub fn simulate_day(day: Day) -> List<Instant> {
  var boat = Simulation { day, rng: random.new(Int(day) + 7) }
  boat.hold(:moored, 20.0, minutes: 6)
  boat.hold(:motoring, 25.0, minutes: 16)
  for lap in 0..6 {
    boat.race_a_lap()

    // She charges her batteries under sail at midday, and later the logger drops out.
    if lap == 2 { boat.hold(:motoring, 75.0, minutes: 12) }
    if lap == 4 { boat.seconds += 240 }
  }

  boat.hold(:motoring, -100.0, minutes: 14)
  boat.instants
}

fn Simulation.race_a_lap(edit self) {
  for side in [1.0, -1.0, 1.0, -1.0] { @sail_a_leg(side * (39.0 + 9.0 * @rng.float())) }
  for side in [-1.0, 1.0] { @sail_a_leg(side * (52.0 + 30.0 * @rng.float())) }
  for side in [1.0, -1.0] { @sail_a_leg(side * (86.0 + 38.0 * @rng.float())) }
  for side in [-1.0, 1.0, -1.0] { @sail_a_leg(side * (130.0 + 32.0 * @rng.float())) }
}

fn Simulation.sail_a_leg(edit self, wind_angle: F64) {
  @hold(:sailing, wind_angle, minutes: @rng.between(4, 6))
}

// Steers to a true wind angle, and stays there. A small change of course isn't a maneuver.
fn Simulation.hold(edit self, doing: Doing, wind_angle: F64, minutes: Int = 1) {
  var is_turning = within_half_turn(wind_angle + @wander - @wind_angle).abs() > 35.0
  for _ in 0..minutes * 60 / step_seconds {
    // The helm wanders more off the wind than on it.
    @wander += -0.02 * @wander + min(wind_angle.abs() / 110.0, 0.9) * @rng.normal()
    to_go = within_half_turn(wind_angle + @wander - @wind_angle)
    is_turning = is_turning and to_go.abs() > 5.0
    @wind_angle =
      within_half_turn(@wind_angle + (0.6 * to_go).clamp(-12.0, 12.0) + 0.9 * @rng.normal())
    @advance(if doing == :sailing and is_turning { :turning } else { doing })
  }
}

fn Simulation.advance(edit self, doing: Doing) {
  @seconds += step_seconds
  @gust += -0.02 * @gust + 0.014 * @rng.normal() + if @rng.chance(0.004) { 0.25 } else { 0.0 }
  @shift += -0.004 * @shift + 0.35 * @rng.normal()
  @trim += -0.02 * @trim + 0.004 * @rng.normal()
  through_the_day = F64(@seconds) / 22_000.0
  wind =
    (@day.morning_wind + (@day.evening_wind - @day.morning_wind) * through_the_day) * (1.0 + @gust)
  @boat_speed += 0.18 * (@natural_speed(doing, wind) - @boat_speed)
  @instants.push(Instant { reading: @read_instruments(doing, wind), doing })
}

fn Simulation.natural_speed(self, doing: Doing, wind: F64) -> F64 {
  under_sail = real_speed(wind, @wind_angle) * (1.0 + @trim)
  match doing {
    :moored => 0.0
    :motoring => max(7.4, under_sail + 0.8)
    :turning => 0.7 * under_sail
    :sailing => under_sail
  }
}

fn Simulation.read_instruments(edit self, doing: Doing, wind: F64) -> Reading {
  from_ahead = wind * @wind_angle.to_radians().cos() + @boat_speed
  from_starboard = wind * @wind_angle.to_radians().sin()
  felt_angle = from_starboard.atan2(from_ahead).to_degrees()
  Reading {
    time: @day.start + @seconds,
    boat_speed: hundredths(@boat_speed + 0.05 * @rng.normal()),
    wind_speed: hundredths(from_ahead.hypot(from_starboard) + 0.2 * @rng.normal()),
    wind_angle: angle_of(tenths(felt_angle + vane_error + 0.9 * @rng.normal())),
    heading: bearing_of(tenths(225.0 + @shift - @wind_angle + 0.6 * @rng.normal())),
    engine: if doing == :motoring { :on } else { :off },
  }
}

fn within_half_turn(degrees: F64) -> F64 { (degrees + 180.0).floor_mod(360.0) - 180.0 }

fn hundredths(knots: F64) -> Speed { (knots * 100.0).round().to_int_clamped(0, 10_000) }

fn tenths(degrees: F64) -> i32 { i32((degrees * 10.0).round().to_int_clamped(-9000, 9000)) }
