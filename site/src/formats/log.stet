// What was read from one log, whatever its format.
import ../rules/glimpses { Glimpse, glimpses_of }
import ../rules/stints { Stints, Says, Word, stints_between }
import ../rules/sources { Source }
import ../rules/track { Engine, Reading }
import ../rules/units { Angle, Bearing, Time, bearing_of }

const most_problems_listed = 5

pub data Problem { line: Int, reason: Text }

// A column of a CSV log that an instrument was read from.
pub data Taken { instrument: Text, column: Text, unit: Text }

// `words` has all that's said of each engine, by its name. `undated` has those that await a time.
// `headings` and `wind_angles` await one too, and then become glimpses.
// `engine_columns` has the names of a CSV log's columns that were heard, under any of its headers.
pub type Log {
  pub readonly readings: List<Reading> = [],
  pub readonly motoring: List<Time> = [],
  pub readonly words: Map<Text, List<Word>> = Map(),
  undated: List<(Text, Says)> = [],
  pub readonly glimpses: List<Glimpse> = [],
  headings: List<Bearing> = [],
  wind_angles: List<Bearing> = [],
  pub readonly engine_columns: List<Text> = [],
  pub readonly instrument_columns: List<Taken> = [],
  pub readonly skipped: Int = 0,
  pub readonly first_problems: List<Problem> = [],
  pub readonly has_heard_engine: Bool = false,
}

pub fn Log.new() -> Log { Log {} }

pub fn Log.source(self, is_vouched: Bool) -> Source {
  claim result.readings == @readings and result.motoring == @motoring
  claim result.words == @words.values() and result.is_vouched == is_vouched
  claim result.glimpses == @glimpses

  Source {
    readings: @readings,
    motoring: @motoring,
    words: @words.values(),
    glimpses: @glimpses,
    is_vouched,
  }
}

// How many readings the log says nothing of the engine for, even by its words on either side.
pub fn Log.count_unknown(self) -> Int {
  if @readings.all(it => it.engine != :unknown) { return 0 }
  stints = Stints(@words.values().flat_map(words => stints_between(words)))
  @readings.count(it => it.engine == :unknown and not stints.meet(it.time, it.time))
}

// The log has the engine on in this second, with or without a reading.
pub spec fn Log.reports_engine_at(self, time: Time) -> Bool {
  @motoring.has(time) or any reading in @readings { reading.time == time and reading.engine == :on }
}

// A reading is just as it was given, or else it has been put under engine.
pub spec fn is_no_cleaner(reading: Reading, given: Reading) -> Bool {
  reading == given or reading == Reading { ..given, engine: :on }
}

// Reading on never takes back a reading or a report of the engine.
pub spec fn Log.follows(self, before: Log) -> Bool {
  before.readings.size <= @readings.size
    and every i, given in before.readings { is_no_cleaner(@readings[i], given) }
    and every time in before.motoring { @motoring.has(time) }
}

// The engine may be reported on a line that gives no reading. It then counts against the next one,
// and against the last. Its time is kept too, since another log may have the readings for it.
pub fn Log.hear_engine(edit self, time: Time?) {
  claim @follows(old self) and @readings.size == old @readings.size
  claim if time is some(known) { @reports_engine_at(known) }
  claim @has_heard_engine and if @readings.last() is some(last) { last.engine == :on }

  if time is some(known) { @motoring.push(known) }
  @has_heard_engine = true
  if not @readings.is_empty() { @readings[@readings.size - 1].engine = :on }
}

pub fn Log.list_engine_column(edit self, name: Str) {
  if not @engine_columns.any(it => it.equals_no_case_ascii(name)) { @engine_columns.push(name) }
}

pub fn Log.list_instrument_column(edit self, taken: Taken) {
  if not @instrument_columns.has(taken) { @instrument_columns.push(taken) }
}

// Notes what a line says of one engine.
pub fn Log.hear_word(edit self, engine: Str, state: Engine, is_damaged: Bool) {
  match state {
    :on => @undated.push((engine, :on))
    :off => @undated.push((engine, if is_damaged { :maybe_off } else { :off }))
    :unknown => {}
  }
}

// This follows each line whose time is known, so a word on any other gets the log's next time.
pub fn Log.date_words(edit self, time: Time) {
  if @undated.is_empty() { return }
  for (engine, says) in @undated { @words.get_or_insert(engine, []).push(Word { time, says }) }
  @undated.clear()
}

// Notes what a line shows of a maneuver, whether or not it gives a reading.
pub fn Log.glimpse(edit self, heading: Bearing? = none, wind_angle: Angle? = none) {
  if heading is some(seen) { @headings.push(seen) }
  if wind_angle is some(seen) { @wind_angles.push(bearing_of(i32(seen))) }
}

// What has been glimpsed since the last call came between these two seconds.
pub fn Log.date_glimpses(edit self, after: Int, before: Int) {
  @glimpses.append(glimpses_of(@headings, @wind_angles, after, before))
  @drop_undated_glimpses()
}

pub fn Log.drop_undated_glimpses(edit self) {
  @headings.clear()
  @wind_angles.clear()
}

pub fn Log.add(edit self, reading: Reading) {
  claim @motoring == old @motoring
  claim @readings
    == old @readings
      + [if old @has_heard_engine { Reading { ..reading, engine: :on } } else { reading }]

  @readings.push(if @has_heard_engine { Reading { ..reading, engine: :on } } else { reading })
  @has_heard_engine = false
}

pub fn Log.skip(edit self, line: Int, reason: Str) {
  claim @readings == old @readings and @motoring == old @motoring
  claim @has_heard_engine == old @has_heard_engine

  @skipped += 1
  if @first_problems.size < most_problems_listed { @first_problems.push(Problem { line, reason }) }
}
