// What was read from one log, whatever its format.
import ../rules/track { Reading }

const most_problems_listed = 5

pub data Problem { line: Int, reason: Text }

pub type Log {
  pub readonly readings: List<Reading> = [],
  pub readonly skipped: Int = 0,
  pub readonly first_problems: List<Problem> = [],
  has_heard_engine: Bool = false,
}

pub fn Log.new() -> Log { Log {} }

// The engine may be reported on a line that gives no reading. It then counts against the next one,
// and against the last.
pub fn Log.hear_engine(edit self) {
  @has_heard_engine = true
  if not @readings.is_empty() { @readings[@readings.size - 1].engine = :on }
}

pub fn Log.add(edit self, reading: Reading) {
  @readings.push(if @has_heard_engine { Reading { ..reading, engine: :on } } else { reading })
  @has_heard_engine = false
}

pub fn Log.skip(edit self, line: Int, reason: Str) {
  @skipped += 1
  if @first_problems.size < most_problems_listed { @first_problems.push(Problem { line, reason }) }
}
