// What the instruments said, put in order of time.
import ./glimpses { Glimpses }
import ./stints { Stints }
import ./units { Angle, Bearing, Speed, Time }

pub type Engine = unknown | off | on

// The wind here is the apparent wind, which is what's felt aboard.
pub data Reading {
  time: Time,
  boat_speed: Speed,
  wind_speed: Speed,
  wind_angle: Angle,
  heading: Bearing,
  engine: Engine,
}

// No second appears twice, so a day that's pasted twice counts once. `stints` has the times
// between an engine's words when it was on, whatever the readings there say.
pub type Track {
  pub readonly readings: List<Reading>,
  pub readonly stints: Stints,
  pub readonly glimpses: Glimpses,
}
  claim every later in 0..@readings.size {
    every earlier in 0..later { @readings[earlier].time < @readings[later].time }
  }

// What to believe of two reports from the same second.
table believed(first: Engine, second: Engine) -> Engine {
  :on      | _        => :on
  _        | :on      => :on
  :unknown | :unknown => :unknown
  _        | _        => :off
}

// What to believe of a boat with two engines. One that's off says nothing of the other.
pub table either_engine(first: Engine, second: Engine) -> Engine {
  :on  | _    => :on
  _    | :on  => :on
  :off | :off => :off
  _    | _    => :unknown
}

spec fn stands_for(kept: Reading, given: Reading) -> Bool {
  kept.time == given.time and (given.engine != :on or kept.engine == :on)
}

spec fn vouches_for(given: Reading, kept: Reading) -> Bool {
  kept.time == given.time and kept.engine == given.engine
}

// The same time, boat speed, wind and heading, whatever each says of the engine.
pub spec fn measures_the_same(a: Reading, b: Reading) -> Bool {
  a == Reading { ..b, engine: a.engine }
}

// A reading's speeds, wind angle and heading are those of the first that was logged in its second.
pub spec fn is_first_logged(kept: Reading, logged: [Reading]) -> Bool {
  any at, given in logged {
    measures_the_same(kept, given) and every earlier in 0..at { logged[earlier].time != kept.time }
  }
}

// Of the readings in one second, the first is used, with what any of them knew about the engine.
pub fn Track.new(
  logged: [Reading],
  stints: Stints = Stints([]),
  glimpses: Glimpses = Glimpses([]),
) -> Track {
  claim result.stints == stints and result.glimpses == glimpses
  claim every given in logged {
    any kept in result.readings { stands_for(kept, given) }
  }

  claim every kept in result.readings {
    any given in logged { vouches_for(given, kept) }
  }

  claim every kept in result.readings { is_first_logged(kept, logged) }

  in_order = logged.sorted_by(it => it.time)
  var readings = List<Reading>()
  for done, reading in in_order {
    invariant if done == 0 {
      readings.is_empty()
    } else {
      readings.size > 0 and readings[readings.size - 1].time == in_order[done - 1].time
    }

    invariant every i in 0..done {
      any kept in readings { stands_for(kept, in_order[i]) }
    }

    last = readings.size - 1
    if last >= 0 and readings[last].time == reading.time {
      readings[last].engine = believed(readings[last].engine, reading.engine)
    } else {
      readings.push(reading)
    }
  }

  Track { readings, stints, glimpses }
}

// No time to settle is longer, so a report of the engine says nothing of a reading further away.
const engine_reach = 180

// Whatever looks from a reading as far as `time` finds the engine on along the way.
pub spec fn Track.shows_engine_at(self, time: Time) -> Bool {
  every reading in @readings {
    if (reading.time - time).abs() <= engine_reach {
      any other in @readings {
        other.engine == :on and min(reading.time, time) <= other.time <= max(reading.time, time)
      }
    }
  }
}

// A report that came without a reading counts against the reading in its second, or else against
// the nearest on each side.
pub fn Track.hear_engine(edit self, time: Time) {
  claim @shows_engine_at(time)
  claim @readings.size == old @readings.size
    and @stints == old @stints
    and @glimpses == old @glimpses
  claim every i, before in old @readings {
    @readings[i] == before or @readings[i] == Reading { ..before, engine: :on }
  }

  last = @readings.partition_point(it => it.time <= time) - 1
  next = @readings.partition_point(it => it.time < time)
  if last >= 0 and time - @readings[last].time <= engine_reach { @readings[last].engine = :on }
  if next < @readings.size and @readings[next].time - time <= engine_reach {
    @readings[next].engine = :on
  }
}

// For a log whose navigator vouches that the engine was off wherever the log doesn't say.
pub fn assume_engine_off(readings: [Reading]) -> List<Reading> {
  claim result.size == readings.size
  claim every i, reading in readings {
    measures_the_same(result[i], reading)
      and result[i].engine == if reading.engine == :on { :on } else { :off }
  }

  readings.map(reading => Reading { ..reading, engine: believed(reading.engine, :off) })
}
