// Merges the logs, with all that any of them says about the engine or shows of a maneuver.
import ./glimpses { Glimpse, Glimpses }
import ./stints { Stint, Stints, Word, is_running, stints_between }
import ./track { Reading, Track, assume_engine_off, is_first_logged, measures_the_same }
import ./units { Time }

// One log, as the pipeline takes it. It records a running engine in three ways, since each catches
// what the others miss.
// - A reading's `engine` is for its own second. Only that can say that the engine was off, and only
//   that can hold a report whose time couldn't be read, which marks the readings next to it.
// - `motoring` has the times of the reports on lines that give no reading. They count against the
//   readings that other logs have for those times, even if the engine never speaks again.
// - `words` has a list for each engine, of all that's said of it. An engine that's on stays on
//   until its next word, so these cover the seconds in between, which no line speaks for.
pub data Source {
  readings: List<Reading>,
  motoring: List<Time> = [],
  words: List<List<Word>> = [],
  glimpses: List<Glimpse> = [],
  is_vouched: Bool = false,
}

// A log says that the engine was off in this second, or doesn't say and is vouched for.
pub spec fn is_cleared(sources: [Source], time: Time) -> Bool {
  any source in sources {
    any given in source.readings {
      given.time == time
        and (given.engine == :off or (given.engine == :unknown and source.is_vouched))
    }
  }
}

pub spec fn logged_in(sources: [Source]) -> [Reading] {
  sources.flat_map(source => source.readings)
}

pub spec fn glimpsed_in(sources: [Source]) -> [Glimpse] {
  sources.flat_map(source => source.glimpses)
}

fn believed_in(sources: [Source]) -> List<Reading> {
  claim result.size == logged_in(sources).size
  claim every i, given in logged_in(sources) {
    measures_the_same(result[i], given) and (result[i].engine == :on) == (given.engine == :on)
  }

  claim every reading in result {
    if reading.engine == :off { is_cleared(sources, reading.time) }
  }

  sources.flat_map(source => {
    if source.is_vouched { assume_engine_off(source.readings) } else { source.readings }
  })
}

// Some log has one of its engines on, between two of its words.
pub spec fn is_motoring(sources: [Source], second: Int) -> Bool {
  any source in sources {
    any words in source.words { is_running(words, second) }
  }
}

fn stints_in(sources: [Source]) -> Stints {
  claim every second: Int {
    is_motoring(sources, second) == any stint in result.in_order { stint.meets(second, second) }
  }

  Stints(sources.flat_map(source => source.words.flat_map(words => stints_between(words))))
}

pub fn merge(sources: [Source]) -> Track {
  claim every given in logged_in(sources) {
    any kept in result.readings {
      kept.time == given.time and (given.engine != :on or kept.engine == :on)
    }
  }

  claim every source in sources {
    every time in source.motoring { result.shows_engine_at(time) }
  }

  claim every second: Int {
    is_motoring(sources, second)
      == any stint in result.stints.in_order { stint.meets(second, second) }
  }

  claim every kept in result.readings { is_first_logged(kept, logged_in(sources)) }
  claim every kept in result.readings {
    if kept.engine == :off { is_cleared(sources, kept.time) }
  }

  claim is_permutation(result.glimpses.in_order, glimpsed_in(sources))

  stints = stints_in(sources)
  glimpses = Glimpses(sources.flat_map(source => source.glimpses))
  var track = Track(believed_in(sources), stints: stints, glimpses: glimpses)
  spec merged = track.readings
  for time in sources.flat_map(source => source.motoring) {
    // Each report can only put readings under engine.
    invariant every i, before in merged {
      track.readings[i] == before or track.readings[i] == Reading { ..before, engine: :on }
    }

    track.hear_engine(time)
  }

  track
}
