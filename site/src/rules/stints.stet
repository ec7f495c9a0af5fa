// Works out when an engine was running, from what a log says of it now and then.
import ./units { Time }

// Many engines just go silent when they stop, so "on" waits no longer than this for the next word.
const longest_wait = 600

// A zero on a damaged line is `maybe_off`. It counts as the next word, but doesn't stop the engine.
pub type Says = on | off | maybe_off

pub data Word { time: Time, says: Says }

// A stint is a time that an engine was on, from one second up to another, which isn't included.
pub data Stint { from: Time, until: Time }

// Whether it was on in any second from `start` to `end`.
pub spec fn Stint.meets(self, start: Int, end: Int) -> Bool { @from <= end and start < @until }

// One engine's words say that it's on, have another within ten minutes of that, and haven't said
// that it's off by this second. The limit is written out, so that changing it breaks the proof.
pub spec fn is_running(words: [Word], second: Int) -> Bool {
  any at, first in words {
    first.says == :on
      and first.time <= second
      and any next in words { second < next.time <= first.time + 600 }
      and every other_at, other in words {
        if other.says == :off and first.time <= other.time <= second {
          other.time == first.time and other_at < at
        }
      }
  }
}

// The words are one engine's, in any order. Those in the same second are taken as they come.
pub fn stints_between(words: [Word]) -> List<Stint> {
  claim every stint in result { stint.from < stint.until }
  claim every second: Int {
    is_running(words, second) == any stint in result { stint.meets(second, second) }
  }

  in_order = words.sorted_by(it => it.time)
  prove every second: Int { is_running(words, second) == is_running(in_order, second) }
  var stints = List<Stint>(), since: Time? = none
  for done, word in in_order {
    // `since` is the time of the latest "on", unless an "off" has followed it.
    invariant every i in 0..done {
      if in_order[i].says == :on and every k in i..done { in_order[k].says != :off } {
        since is some(from) and in_order[i].time <= from
      }
    }

    invariant if since is some(from) {
      any i in 0..done {
        in_order[i] == Word { time: from, says: :on }
          and every k in i..done { in_order[k].says != :off }
      }
    }

    invariant every stint in stints {
      every second in stint.from..stint.until { is_running(in_order, second) }
    }

    invariant every second: Int {
      if done > 0 and second < in_order[done - 1].time and is_running(in_order, second) {
        any stint in stints { stint.meets(second, second) }
      }
    }

    if since is some(from) and 0 < word.time - from <= longest_wait {
      stints.push(Stint { from, until: word.time })
    }

    match word.says {
      :on => since = word.time
      :off => since = none
      :maybe_off => {}
    }
  }

  stints
}

// The stints of any number of engines. None lies inside another, so they can be searched.
pub type Stints { pub readonly in_order: List<Stint> }
  claim every later in 0..@in_order.size {
    every earlier in 0..later {
      @in_order[earlier].from <= @in_order[later].from
        and @in_order[earlier].until < @in_order[later].until
    }
  }

pub fn Stints.new(given: [Stint]) -> Stints {
  claim every stint in result.in_order { given.has(stint) }
  claim every stint in given {
    any kept in result.in_order { kept.from <= stint.from and stint.until <= kept.until }
  }

  by_start = given.sorted_by(it => it.from)
  var in_order = List<Stint>()
  for done, stint in by_start {
    invariant every kept in in_order { by_start[..done].has(kept) }
    invariant every i in 0..done {
      any kept in in_order {
        kept.from <= by_start[i].from and by_start[i].until <= kept.until
      }
    }

    if in_order.is_empty() or in_order[in_order.size - 1].until < stint.until {
      in_order.push(stint)
    }
  }

  Stints { in_order }
}

pub fn Stints.meet(self, start: Int, end: Int) -> Bool {
  claim result == any stint in @in_order { stint.meets(start, end) }

  next = @in_order.partition_point(it => it.until <= start)
  next < @in_order.size and @in_order[next].from <= end
}
