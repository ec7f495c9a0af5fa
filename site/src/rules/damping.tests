import ./helpers { judge_all, reach }
import ./grid { Grid }
import ./stints { Stint, Stints }
import ./sieve { Judged, Verdict, sift }
import ./track { Reading, Track }
import ./units { Angle, Speed }
import ./wind { Calibration, Percent }

// A boat that's barely moving in so much wind feels the true wind's angle.
fn damped_angles(angles: [Angle], seconds: DampingSeconds) -> List<Int> {
  readings = List.filled_by(angles.size, at => {
    Reading { ..reach()[at], boat_speed: 50, wind_speed: 99_000, wind_angle: angles[at] }
  })

  judge_all(Track(readings), limits: Limits { damping_seconds: seconds })
    .map(it => Int(it.sample.true_angle))
}

test damped_angles {
  [], 30                 => []
  [400, 401], 0          => [400, 401]
  [400, 401], 1          => [401, 401]
  [-400, -401], 1        => [-401, -401]
  [400, 500, 900], 1     => [450, 600, 700]
  [1700, -1760, 1790], 1 => [1730, -1750, 1775]
  [1800, -1799, 1800], 1 => [1800, -1799, 1800]
  [0, -1, 0], 1          => [1, -1, 1]
}

// The boat makes 9 knots from second 140 to 160, for a reason that `change` gives those readings.
fn with_a_burst(change: fn(Reading) -> Reading) -> List<Reading> {
  reach()
    .map(it => if 140 <= it.time <= 160 { change(Reading { ..it, boat_speed: 900 }) } else { it })
}

test "no kept reading is the faster for motoring, a turn or a tow" {
  seconds: DampingSeconds = each(1, 15, 16, 30)
  limits = Limits {
    settle_seconds: 15,
    speed_swing: 400,
    angle_swing: 600,
    damping_seconds: seconds,
  }

  burst = with_a_burst(it => it)
  for all in [
    judge_all(Track(with_a_burst(it => Reading { ..it, engine: :on })), limits: limits),
    judge_all(Track(with_a_burst(it => Reading { ..it, engine: :unknown })), limits: limits),
    judge_all(Track(burst, stints: Stints([Stint { from: 140, until: 161 }])), limits: limits),
    judge_all(Track(with_a_burst(it => Reading { ..it, heading: 390 })), limits: limits),
    judge_all(Track(with_a_burst(it => Reading { ..it, wind_angle: -531 })), limits: limits),
    judge_all(Track(burst), limits: limits, struck: [Spell { from: 125, to: 175 }]),
  ] {
    kept = all.filter(it => it.verdict == :kept)
    expect kept.size == 217 and kept.all(it => it.sample.boat_speed == 600)
  }

  // With no such reason, the burst is in the means.
  expect judge_all(Track(burst), limits: limits)[140 - seconds].sample.boat_speed > 600
}

fn is_left_alone_by_model(undamped: [Judged], own: Sample) -> Bool {
  speeds = undamped
    .map(it => it.sample)
    .filter(it => (it.time - own.time).abs() <= 15)
    .map(it => it.boat_speed)
    .sorted()
  own.boat_speed < 50
    or own.apparent_speed == 0
    or own.boat_speed > 2 * speeds[(speeds.size - 1) / 2]
}

// The model looks at the whole log for each reading, and goes by the undamped verdicts.
fn damped_by_model(usable: [Judged], own: Judged, seconds: Int) -> Sample {
  if not usable.has(own) { return own.sample }
  barred: List<Verdict> = [:engine, :engine_unknown, :struck, :maneuver]
  around = usable
    .filter(it => (it.sample.time - own.sample.time).abs() <= seconds)
    .filter(it => barred.has(own.verdict) or not barred.has(it.verdict))
    .map(it => it.sample)
  side = if own.sample.true_angle < 0 { -1 } else { 1 }
  Sample {
    ..own.sample,
    boat_speed: rounded_mean(around.map(it => F64(it.boat_speed))),
    true_speed: rounded_mean(around.map(it => F64(it.true_speed))),
    true_angle: side * rounded_mean(around.map(it => F64(it.true_angle).abs())),
  }
}

fn rounded_mean(values: [F64]) -> Int {
  var total = 0.0
  for value in values { total += value }
  (total / F64(values.size) + 0.5).floor().to_int() else panic("there's a value")
}

type Event =
  | hold
  | motor
  | doubt
  | strike
  | tack
  | turn(i8)
  | waves(i8)
  | silence(u8)
  | stall
  | spike
  | calm

type Events = List<Event> where it.size <= 8

test "the means are those of a plain model" (events: Events, limits: Limits) {
  var readings = List<Reading>(), struck = List<Spell>(), now = reach()[0], wave = 37
  for event in [Event.hold] + events + [Event.hold] {
    now.engine = match event {
      :motor => :on
      :doubt => :unknown
      else => :off
    }

    match event {
      :hold | :motor | :doubt | :stall | :spike | :calm => {}
      :strike => struck.push(Spell { from: now.time + 10, to: now.time + 20 })
      :tack => now.wind_angle = -now.wind_angle
      :turn(by) => now.heading = (now.heading + 3 * Int(by)).floor_mod(3600)
      :waves(size) => wave = Int(size)
      :silence(seconds) => now.time += Int(seconds) / 8
    }

    for step in 0..24 {
      now.time += 1 + step % 5
      shake = wave * (step % 3 - 1)
      readings.push(Reading { ..now, boat_speed: 600 + shake, wind_angle: now.wind_angle + shake })
      if step % 7 >= 3 { continue }
      edit failing = readings[readings.size - 1]
      match event {
        :stall => failing.boat_speed = 45 + step % 7
        :spike => failing.boat_speed = 1200 + shake
        :calm => failing.wind_speed = step % 7
        else => {}
      }
    }
  }

  passage = Passage(Track(readings + readings[..30]), Calibration { vane: 20, boat_percent: 7 })
  undamped = sift(passage, limits, struck, Grid.usual())
  usable = undamped.filter(it => not is_left_alone_by_model(undamped, it.sample))
  expect damp(passage, limits, struck).samples
    == undamped.map(it => damped_by_model(usable, it, limits.damping_seconds))
}

type Second = Int where 0 <= it < 300
type Creep = Int where 0 <= it <= 37
type Spike = Int where 1210 <= it <= 10_000
type Failure = dead_masthead | stuck_paddle(Creep) | spike(Spike)
type Failures = List<(Second, Failure)> where it.size <= 10

test "a sensor's failures change no reading that a table could keep, and cost only those near them" (
  failures: Failures,
  limits: Limits,
  boat_percent: Percent,
) {
  var readings = reach()
  for (second, failure) in failures {
    match failure {
      :dead_masthead => readings[second].wind_speed = 0
      :stuck_paddle(speed) => readings[second].boat_speed = speed
      :spike(speed) => readings[second].boat_speed = speed
    }
  }

  calibration = Calibration { boat_percent }
  unfailed = sift(Passage(Track(reach()), calibration), limits, [], Grid.usual())
  for second, judged in judge_all(Track(readings), limits: limits, calibration: calibration) {
    if judged.verdict is :kept | :off_table or failures.all(it => (it.0 - second).abs() > 15) {
      expect judged == unfailed[second]
    }
  }
}
