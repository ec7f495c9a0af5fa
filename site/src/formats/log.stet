// What was read from one log, whatever its format.
import ../rules/sources { Source }
import ../rules/track { Reading }
import ../rules/units { Time }

const most_problems_listed = 5

pub data Problem { line: Int, reason: Text }

pub type Log {
  pub readonly readings: List<Reading> = [],
  pub readonly motoring: List<Time> = [],
  pub readonly skipped: Int = 0,
  pub readonly first_problems: List<Problem> = [],
  has_heard_engine: Bool = false,
}

pub fn Log.new() -> Log { Log {} }

pub fn Log.source(self, is_vouched: Bool) -> Source {
  Source { readings: @readings, motoring: @motoring, is_vouched }
}

// The engine may be reported on a line that gives no reading. It then counts against the next one,
// and against the last. Its time is kept too, since another log may have the readings for it.
pub fn Log.hear_engine(edit self, time: Time?) {
  if time is some(known) { @motoring.push(known) }
  @has_heard_engine = true
  if not @readings.is_empty() { @readings[@readings.size - 1].engine = :on }
}

pub fn Log.add(edit self, reading: Reading) {
  @readings.push(if @has_heard_engine { Reading { ..reading, engine: :on } } else { reading })
  @has_heard_engine = false
}

pub fn Log.skip(edit self, line: Int, reason: Str) {
  @skipped += 1
  if @first_problems.size < most_problems_listed { @first_problems.push(Problem { line, reason }) }
}
