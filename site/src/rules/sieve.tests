import ./helpers { judge_all, reach }
import ./track { Reading, Track }
import ./units { Speed }
import ./wind { Calibration }

// The first and last second that got a verdict, and how many did.
fn extent(readings: [Reading], verdict: Verdict, struck: List<Spell> = []) -> (Int, Int, Int)? {
  found = judge_all(Track(readings), struck: struck).filter(it => it.verdict == verdict)
  ((try found.first()).sample.time, (try found.last()).sample.time, found.size)
}

test "steady sailing is kept, apart from the ends of the log" {
  expect extent(reach(), :kept) == (46, 283, 238)
  expect extent([], :kept) is none
}

test "one second of engine spoils the 15 seconds before it and the 45 after" {
  var readings = reach()
  readings[100].engine = :on
  expect extent(readings, :engine) == (85, 145, 61)
  readings[100].engine = :unknown
  expect extent(readings, :engine_unknown) == (85, 145, 61)
}

test "a turn is a maneuver, but a wobble across north isn't" {
  var readings = reach()
  for second in 150..300 { readings[second].heading = 190 }
  expect extent(readings, :maneuver) is none
  for second in 150..300 { readings[second].heading = 191 }
  expect extent(readings, :maneuver) == (135, 194, 60)
}

test "the middle of a turn is a maneuver, though it's within the limit of both ends" {
  var readings = reach()
  readings[150].heading = 150
  for second in 151..300 { readings[second].heading = 310 }
  expect extent(readings, :maneuver) == (136, 194, 59)
}

test "a gybe is a maneuver, even if the heading stays the same" {
  var readings = reach()
  for edit reading in readings {
    reading.wind_angle = if reading.time < 150 { 1780 } else { -1780 }
  }

  expect extent(readings, :maneuver) == (135, 194, 60)
}

test "a gust or a surge is unsteady" {
  var gusty = reach(), surging = reach()
  gusty[100].wind_speed = 1400
  surging[200].boat_speed = 681
  expect extent(gusty, :unsteady) == (85, 115, 31)
  expect extent(surging, :unsteady) == (185, 215, 31)
}

// The seconds that have a sensor fault, given each reading's second and boat speed.
fn spikes_in(speeds: List<(Time, Speed)>) -> List<Int> {
  readings = speeds.map(((time, boat_speed)) => Reading { ..reach()[0], time, boat_speed })
  Passage(Track(readings), Calibration {}).samples
    .filter(it => it.has_sensor_fault)
    .map(it => Int(it.time))
}

test spikes_in {
  [(0, 1300)]                                => []
  [(0, 600), (15, 1201)]                     => [15]
  [(0, 1201), (15, 600)]                     => [0]
  [(0, 600), (15, 1200)]                     => []
  [(0, 600), (16, 1201)]                     => []
  [(0, 600), (1, 1201), (2, 1201)]           => []
  [(0, 600), (1, 1201), (2, 1201), (3, 600)] => [1, 2]
}

test "a sensor fault comes after a gap, and before unsteady" {
  var readings = reach()
  for second in [10, 150] { readings[second].wind_speed = 0 }
  expect extent(readings, :sensor) == (150, 150, 1)
    and extent(readings, :unsteady) == (135, 165, 30)
}

test "a log that's too sparse to show a tack gives nothing" {
  expect extent(reach().filter(it => it.time % 16 == 0), :kept) is none
  expect extent(reach().filter(it => it.time % 15 == 0), :kept) == (60, 255, 14)
}

test "a spell can be struck out, and a moored boat or a gale is left out" {
  expect extent(reach(), :struck, struck: [Spell { from: 70, to: 79 }]) == (70, 79, 10)
  expect extent(reach().map(it => Reading { ..it, boat_speed: 49 }), :stopped) == (0, 299, 300)
  expect extent(reach().map(it => Reading { ..it, wind_speed: 4000 }), :off_table) == (46, 283, 238)
}

// The model looks at the whole log for each reading, and so needs no windows.
fn is_kept_by_model(samples: [Sample], sample: Sample, limits: Limits) -> Bool {
  (start, end) = (sample.time - limits.settle_seconds, sample.time + 15)
  around = samples.filter(it => start <= it.time <= end)
  near = samples.filter(it => (it.time - sample.time).abs() <= 15)
  sample.boat_speed >= 50
    and sample.apparent_speed > 0
    and sample.boat_speed <= 2 * near.map(it => it.boat_speed).sorted()[(near.size - 1) / 2]
    and samples.any(it => it.time < start)
    and samples.any(it => it.time > end)
    and around.all(a => samples.any(b => 0 < a.time - b.time <= 15))
    and around.all(a => samples.any(b => 0 < b.time - a.time <= 15))
    and around.all(it => it.engine == :off and (it.true_angle < 0) == (sample.true_angle < 0))
    and around.all(a => around.all(b => {
      clockwise = (a.heading - b.heading + 3600) % 3600
      clockwise <= limits.turn_degrees * 10 or clockwise >= 3600 - limits.turn_degrees * 10
    }))
    and near.all(a => near.all(b => {
      a.true_speed - b.true_speed <= limits.wind_swing
        and a.boat_speed - b.boat_speed <= limits.speed_swing
        and a.true_angle - b.true_angle <= limits.angle_swing
    }))
    and 500 <= sample.true_speed < 2200
    and 375 <= sample.true_angle.abs() < 1725
}

type Event = hold | motor | tack | turn(i8) | gust(i8) | surge(i8) | shift(i8) | silence(u8)
type Events = List<Event> where it.size <= 8

test "the sieve keeps just what a plain model keeps" (events: Events, limits: Limits) {
  var readings = List<Reading>(), now = Reading { ..reach()[0], boat_speed: 1100, wind_speed: 1600 }
  for event in [Event.hold] + events {
    now.engine = if event == :motor { :on } else { :off }
    match event {
      :hold | :motor => {}
      :tack => now.wind_angle = -now.wind_angle
      :turn(by) => now.heading = (now.heading + 3 * Int(by)).floor_mod(3600)
      :gust(by) => now.wind_speed += Int(by)
      :surge(by) => now.boat_speed += Int(by)
      :shift(by) => now.wind_angle += Int(by)
      :silence(seconds) => now.time += Int(seconds) / 8
    }

    for _ in 0..16 {
      now.time += 5
      readings.push(now)
    }
  }

  passage = Passage(Track(readings), Calibration {})
  for judged in sift(passage, limits, [], Grid.usual()) {
    expect (judged.verdict == :kept) == is_kept_by_model(passage.samples, judged.sample, limits)
  }
}
