// Decides which readings show the boat sailing steadily, and why each of the others doesn't.
import ./glimpses { Glimpse }
import ./grid { Grid }
import ./units { Bearing, Time, degree, knot, signed_turn, turn_between }
import ./wind { Passage, Sample }
import ./window { Window }

// A reading is judged by what happens from `settle_seconds` before it until this long after it, so
// the run-up to a turn goes with the turn.
pub const lead_seconds = 15

// A whole tack could hide in a longer silence.
pub const longest_silence = 15

// Any slower, and the boat is moored or drifting.
pub const least_boat_speed = knot / 2

// The ranges are narrow enough that no setting lets the engine or a maneuver through.
pub type SettleSeconds = Int where 15 <= it <= 180
pub type TurnDegrees = Int where 5 <= it <= 30
pub type Swing = Int where 1 <= it <= 1000
pub type DampingSeconds = Int where 0 <= it <= 30

// A swing is the highest value less the lowest, within `lead_seconds` either side of a reading.
pub data Limits {
  settle_seconds: SettleSeconds = 45,
  turn_degrees: TurnDegrees = 20,
  wind_swing: Swing = 300,
  speed_swing: Swing = 80,
  angle_swing: Swing = 200,
  damping_seconds: DampingSeconds = 0,
}

// The time by which a reading is judged for the engine, maneuvers and gaps.
fn Limits.window(self) -> Window { Window { before: @settle_seconds, after: lead_seconds } }

// A stretch of time, with both of its ends.
pub data Spell { from: Time, to: Time }

pub fn Spell.has(self, time: Time) -> Bool { @from <= time <= @to }

// When a reading has several reasons to be discarded, it gets the first of them in this order.
pub table Verdict | label: Str {
  kept            | "Kept"
  engine          | "Under engine"
  engine_unknown  | "Engine unknown"
  struck          | "Struck out"
  stopped         | "Stopped"
  maneuver        | "Maneuver"
  gap             | "Near a gap"
  sensor          | "Sensor fault"
  unsteady        | "Unsteady"
  off_table       | "Off the table"
}

pub data Judged { sample: Sample, verdict: Verdict }

spec fn is_around(sample: Sample, other: Sample, limits: Limits) -> Bool {
  sample.time - limits.settle_seconds <= other.time <= sample.time + lead_seconds
}

// All around a sample, each reading has the engine off, and no engine is in a stint.
spec fn is_under_sail(passage: Passage, sample: Sample, limits: Limits) -> Bool {
  every other in passage.samples {
    if is_around(sample, other, limits) { other.engine == :off }
  }
    and every stint in passage.stints.in_order {
      not stint.meets(sample.time - limits.settle_seconds, sample.time + lead_seconds)
    }
}

// The readings around a sample are all on its tack, and within the widest turn of each other.
spec fn readings_show_no_maneuver(samples: [Sample], sample: Sample, limits: Limits) -> Bool {
  every other in samples {
    if is_around(sample, other, limits) {
      (other.true_angle < 0) == (sample.true_angle < 0) and every third in samples {
        if is_around(sample, third, limits) {
          turn_between(other.heading, third.heading) <= limits.turn_degrees * degree
        }
      }
    }
  }
}

spec fn is_glimpsed_around(sample: Sample, glimpse: Glimpse, limits: Limits) -> Bool {
  glimpse.meets(sample.time - limits.settle_seconds, sample.time + lead_seconds)
}

// Nor does any glimpse around a sample have the wind on the other side, or widen its turn too far.
spec fn glimpses_show_no_maneuver(passage: Passage, sample: Sample, limits: Limits) -> Bool {
  every glimpse in passage.glimpses.in_order {
    if is_glimpsed_around(sample, glimpse, limits) {
      (if glimpse.wind_angle is some(angle) {
        passage.is_to_port(angle) == (sample.apparent_angle < 0)
      }) and if glimpse.heading is some(heading) { is_on_course(heading, passage, sample, limits) }
    }
  }
}

spec fn is_on_course(heading: Bearing, passage: Passage, sample: Sample, limits: Limits) -> Bool {
  every other in passage.samples {
    if is_around(sample, other, limits) {
      turn_between(heading, other.heading) <= limits.turn_degrees * degree
    }
  }
    and every glimpse in passage.glimpses.in_order {
      if is_glimpsed_around(sample, glimpse, limits) and glimpse.heading is some(other) {
        turn_between(heading, other) <= limits.turn_degrees * degree
      }
    }
}

// Neither the engine, a maneuver nor the navigator rules a sample out. No speed has a say in that.
pub spec fn is_plain_sailing(
  passage: Passage,
  sample: Sample,
  limits: Limits,
  struck: [Spell],
) -> Bool {
  is_under_sail(passage, sample, limits)
    and readings_show_no_maneuver(passage.samples, sample, limits)
    and glimpses_show_no_maneuver(passage, sample, limits)
    and not struck.any(spell => spell.has(sample.time))
}

// The log has a reading shortly before this one and another shortly after, so a turn would show.
spec fn is_witnessed(samples: [Sample], at: Int) -> Bool {
  0 < at < samples.size - 1
    and samples[at].time - samples[at - 1].time <= longest_silence
    and samples[at + 1].time - samples[at].time <= longest_silence
}

// All around a sample, the log neither starts, ends nor falls silent.
spec fn is_unbroken(samples: [Sample], sample: Sample, limits: Limits) -> Bool {
  every at, other in samples {
    if is_around(sample, other, limits) { is_witnessed(samples, at) }
  }
}

spec fn are_alike(a: Sample, b: Sample, limits: Limits) -> Bool {
  a.true_speed - b.true_speed <= limits.wind_swing
    and a.boat_speed - b.boat_speed <= limits.speed_swing
    and a.true_angle - b.true_angle <= limits.angle_swing
}

// Neither the boat's speed nor the wind swings too far near a sample.
spec fn has_small_swings(samples: [Sample], sample: Sample, limits: Limits) -> Bool {
  every a in samples {
    every b in samples {
      if (a.time - sample.time).abs() <= 15 and (b.time - sample.time).abs() <= 15 {
        are_alike(a, b, limits)
      }
    }
  }
}

// Any table that reached this sample would keep it.
spec fn is_keepable(passage: Passage, sample: Sample, limits: Limits, struck: [Spell]) -> Bool {
  is_plain_sailing(passage, sample, limits, struck)
    and sample.boat_speed >= 50
    and not sample.has_sensor_fault
    and is_unbroken(passage.samples, sample, limits)
    and has_small_swings(passage.samples, sample, limits)
}

pub fn sift(passage: Passage, limits: Limits, struck: [Spell], grid: Grid) -> List<Judged> {
  claim result.size == passage.samples.size
  claim every at, judged in result { judged.sample == passage.samples[at] }

  // These go both ways, so a sieve that threw everything away wouldn't pass.
  claim every at, judged in result {
    sample = passage.samples[at]
    (judged.verdict == :kept)
      == (is_keepable(passage, sample, limits, struck) and grid.place_of(sample) is not none)
  }

  claim every at, judged in result {
    (judged.verdict is :kept | :off_table)
      == is_keepable(passage, passage.samples[at], limits, struck)
  }

  var all = List<Judged>()
  for at, sample in passage.samples {
    all.push(Judged { sample, verdict: judge(passage, at, limits, struck, grid) })
  }

  all
}

fn judge(passage: Passage, at: Size, limits: Limits, struck: [Spell], grid: Grid) -> Verdict {
  require at < passage.samples.size

  spec can_be_kept = is_keepable(passage, passage.samples[at], limits, struck)
  claim (result == :kept) == (can_be_kept and grid.place_of(passage.samples[at]) is not none)
  claim (result is :kept | :off_table) == can_be_kept

  sample = passage.samples[at]
  (from, to) = limits.window().range_in(passage.samples, at, it => it.time)
  if interruption(passage, passage.samples[from..to], sample, limits, struck) is some(reason) {
    return reason
  }

  if has_gap(passage.samples, from, to) { return :gap }
  if sample.has_sensor_fault { return :sensor }
  if not is_steady(passage, at, limits) { return :unsteady }
  if grid.place_of(sample) is none { return :off_table }
  :kept
}

// Whether a sample is under way and is plain sailing, which is what damping asks of the sieve.
pub fn is_uninterrupted(passage: Passage, at: Size, limits: Limits, struck: [Spell]) -> Bool {
  require at < passage.samples.size
  claim result
    == (is_plain_sailing(passage, passage.samples[at], limits, struck)
      and passage.samples[at].boat_speed >= 50)

  sample = passage.samples[at]
  (from, to) = limits.window().range_in(passage.samples, at, it => it.time)
  interruption(passage, passage.samples[from..to], sample, limits, struck) is none
}

// These samples are just those in one's window.
spec fn are_all_around(around: [Sample], passage: Passage, sample: Sample, limits: Limits) -> Bool {
  around.has(sample)
    and every other in around {
      passage.samples.has(other) and is_around(sample, other, limits)
    }
    and every other in passage.samples {
      if is_around(sample, other, limits) { around.has(other) }
    }
}

// The first reason that the boat wasn't simply sailing. A reason that's added here keeps a reading
// out of the table, and out of the means that damping gives to it.
fn interruption(
  passage: Passage,
  around: [Sample],
  sample: Sample,
  limits: Limits,
  struck: [Spell],
) -> Verdict? {
  proved require are_all_around(around, passage, sample, limits)
  claim (result is none)
    == (is_plain_sailing(passage, sample, limits, struck) and sample.boat_speed >= 50)
  claim result is not some(:kept | :off_table)

  window = limits.window()
  if passage.stints.meet(window.start(sample.time), window.end(sample.time)) { return :engine }
  if around.any(other => other.engine != :off) {
    return if around.any(other => other.engine == :on) { :engine } else { :engine_unknown }
  }

  if struck.any(spell => spell.has(sample.time)) { return :struck }
  if sample.boat_speed < least_boat_speed { return :stopped }
  if has_turned(passage, around, sample, limits) { return :maneuver }
  none
}

// The whole sweep of the heading is measured, since the middle of a turn is close to both its ends.
// A gybe from a dead run hardly changes the heading, so a change of tack counts by itself.
fn has_turned(passage: Passage, around: [Sample], sample: Sample, limits: Limits) -> Bool {
  proved require are_all_around(around, passage, sample, limits)
  claim result
    == not (glimpses_show_no_maneuver(passage, sample, limits) and every a in around {
      a.tack() == sample.tack() and every b in around {
        turn_between(a.heading, b.heading) <= limits.turn_degrees * degree
      }
    })

  if around.any(other => other.tack() != sample.tack()) { return true }
  window = limits.window()
  (start, end) = (window.start(sample.time), window.end(sample.time))
  near = passage.glimpses.near(start, end)
  if near.any(it => it.meets(start, end) and is_on_other_side(passage, sample, it)) { return true }
  (left, right) = extremes(around, other => signed_turn(sample.heading, other.heading))
  (glimpsed_left, glimpsed_right) = extremes(near, it => turn_glimpsed(sample, it, start, end))
  max(right, glimpsed_right) - min(left, glimpsed_left) > limits.turn_degrees * degree
}

// With no speeds there's no true wind, so it's the apparent winds that are compared.
fn is_on_other_side(passage: Passage, sample: Sample, glimpse: Glimpse) -> Bool {
  glimpse.wind_angle is some(angle) and passage.is_to_port(angle) != (sample.apparent_angle < 0)
}

// It's 0 if the glimpse has no heading, or is outside the sample's window.
fn turn_glimpsed(sample: Sample, glimpse: Glimpse, start: Int, end: Int) -> Int {
  heading = glimpse.heading else return 0
  if glimpse.meets(start, end) { signed_turn(sample.heading, heading) } else { 0 }
}

// Whether the log starts, ends or falls silent in a range of samples, or at either edge of it.
fn has_gap(samples: [Sample], from: Size, to: Size) -> Bool {
  require from < to <= samples.size
  claim result == not every at in from..to { is_witnessed(samples, at) }

  if from == 0 or to == samples.size { return true }
  for at in from..=to {
    if samples[at].time - samples[at - 1].time > longest_silence { return true }
  }

  false
}

fn is_steady(passage: Passage, at: Size, limits: Limits) -> Bool {
  require at < passage.samples.size
  claim result == has_small_swings(passage.samples, passage.samples[at], limits)

  near = Window.either_side(lead_seconds).part_of(passage.samples, at, it => it.time)
  swing(near, it => it.true_speed) <= limits.wind_swing
    and swing(near, it => it.boat_speed) <= limits.speed_swing
    and swing(near, it => it.true_angle) <= limits.angle_swing
}

fn swing(samples: [Sample], value_of: fn(Sample) -> Int) -> Int {
  claim every a in samples {
    every b in samples { value_of(a) - value_of(b) <= result }
  }

  claim if samples.is_empty() {
    result == 0
  } else {
    any a in samples {
      any b in samples { value_of(a) - value_of(b) == result }
    }
  }

  (lowest, highest) = extremes(samples, value_of)
  highest - lowest
}

// The lowest value and the highest.
fn extremes<T>(items: [T], value_of: fn(T) -> Int) -> (Int, Int) {
  claim every item in items { result.0 <= value_of(item) <= result.1 }
  claim if items.is_empty() {
    result == (0, 0)
  } else {
    items.any(it => value_of(it) == result.0) and items.any(it => value_of(it) == result.1)
  }

  var lowest = value_of(items.first() else return (0, 0))
  var highest = lowest
  for item in items {
    value = value_of(item)
    lowest = min(lowest, value)
    highest = max(highest, value)
  }

  (lowest, highest)
}
