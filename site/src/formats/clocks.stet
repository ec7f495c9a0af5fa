// Tells apart the clocks behind one kind of sentence, since two GPSs may have the same talker.
import ../rules/sieve { longest_silence }
import ../rules/units { Time }

// A clock has stopped if none of this many later times carries on from it.
const times_looked_ahead = 20

fn carries_on(from: Time, to: Time) -> Bool { 0 <= to - from <= longest_silence }

// Numbers each time by its clock, which is the one that it carries on from. A time that jumps is
// a clock that has moved on, as to another day, unless each of them goes on without it.
pub fn number_clocks(times: [Time]) -> List<Size> {
  var latest = List<Time>(), numbers = List<Size>()
  for at, now in times {
    ahead = times[at + 1..min(at + 1 + times_looked_ahead, times.size)]
    number = latest.find_where(it => carries_on(it, now))
      else latest.find_where(it => not ahead.any(later => carries_on(it, later)))
      else latest.size
    if number == latest.size { latest.push(now) } else { latest[number] = now }
    numbers.push(number)
  }

  numbers
}

test number_clocks {
  [0, 1, 9000, 9001, 500, 501]       => [0, 0, 0, 0, 0, 0]
  [0, 9000, 1, 9001, 9002]           => [0, 1, 0, 1, 1]
  [0, 900, 1, 901, 5000, 5900, 5001] => [0, 1, 0, 1, 0, 1, 0]
}

test "a clock is waited for during twenty of another's times, and no more" {
  expect number_clocks([0] + List.filled(20, 9000) + [1])[1] == 1
  expect number_clocks([0] + List.filled(21, 9000) + [1])[1] == 0
}
