// Makes a Log from what a reader finds on each line. The reader only has to go through its lines in
// order, and call `finish` after the last.
import ./log { Log, Problem, Taken }
import ../rules/glimpses { glimpses_of }
import ../rules/sieve { longest_silence }
import ../rules/stints { Says, Word }
import ../rules/track { Engine, Reading }
import ../rules/units { Angle, Bearing, Time, bearing_of }

const most_problems_listed = 5

// What a line says of one engine, which is known by its name.
pub data EngineReport { engine: Text, state: Engine }

// All but `log` is held until a later line. `undated` has the words that await a time. `headings`
// and `wind_angles` await one too, or else the end of `glimpsed_second`, and then become glimpses.
pub type Recorder {
  pub readonly log: Log = Log {},
  pub readonly is_next_under_engine: Bool = false,
  undated: List<(Text, Says)> = [],
  headings: List<Bearing> = [],
  wind_angles: List<Bearing> = [],
  glimpsed_second: Time? = none,
}

pub fn Recorder.new() -> Recorder { Recorder {} }

// The log has the engine on in this second, with or without a reading.
pub spec fn reports_engine_at(log: Log, time: Time) -> Bool {
  log.motoring.has(time)
    or any reading in log.readings { reading.time == time and reading.engine == :on }
}

// A reading is just as it was given, or else it has been put under engine.
spec fn is_no_cleaner(reading: Reading, given: Reading) -> Bool {
  reading == given or reading == Reading { ..given, engine: :on }
}

// Reading on never takes back a reading or a report of the engine.
pub spec fn follows(log: Log, before: Log) -> Bool {
  before.readings.size <= log.readings.size
    and every i, given in before.readings { is_no_cleaner(log.readings[i], given) }
    and every time in before.motoring { log.motoring.has(time) }
}

// For a line that gives a reading. Its reports are already in that reading, so they're only words.
pub fn Recorder.add(edit self, reading: Reading, reports: [EngineReport]) {
  claim @log.motoring == old @log.motoring
  claim @log.readings
    == old @log.readings
      + [if old @is_next_under_engine { Reading { ..reading, engine: :on } } else { reading }]

  @note_words(reports, reading.time, false)
  @log.readings.push(
    if @is_next_under_engine { Reading { ..reading, engine: :on } } else { reading }
  )
  @is_next_under_engine = false
}

// For a line that gives no reading. A running engine counts against the next one, and against the
// last. Its time is kept too, since another log may have the readings for it.
pub fn Recorder.hear(edit self, reports: [EngineReport], time: Time?, is_damaged: Bool) {
  claim follows(@log, old @log) and @log.readings.size == old @log.readings.size
  claim if reports.any(it => it.state == :on) {
    @is_next_under_engine
      and (if time is some(known) { reports_engine_at(@log, known) })
      and if @log.readings.last() is some(last) { last.engine == :on }
  }

  @note_words(reports, time, is_damaged)
  if not reports.any(it => it.state == :on) { return }
  if time is some(known) { @log.motoring.push(known) }
  @is_next_under_engine = true
  if not @log.readings.is_empty() { @log.readings[@log.readings.size - 1].engine = :on }
}

// A word on a line whose time isn't known gets the log's next time.
fn Recorder.note_words(edit self, reports: [EngineReport], time: Time?, is_damaged: Bool) {
  for report in reports {
    match report.state {
      :on => @undated.push((report.engine, :on))
      :off => @undated.push((report.engine, if is_damaged { :maybe_off } else { :off }))
      :unknown => {}
    }
  }

  known = time else return
  if @undated.is_empty() { return }
  for (engine, says) in @undated {
    @log.words.get_or_insert(engine, []).push(Word { time: known, says })
  }

  @undated.clear()
}

// Notes what a line shows of a maneuver, if the line has a time of its own.
pub fn Recorder.glimpse_in(edit self, second: Time, heading: Bearing?, wind_angle: Angle?) {
  if @glimpsed_second != some(second) { @end_glimpsed_second() }
  @glimpsed_second = second
  @glimpse(heading, wind_angle)
}

// The same, if the line only comes between two of a clock's ticks.
pub fn Recorder.glimpse(edit self, heading: Bearing?, wind_angle: Angle?) {
  if heading is some(seen) { @headings.push(seen) }
  if wind_angle is some(seen) { @wind_angles.push(bearing_of(i32(seen))) }
}

// The clock has moved, perhaps backward. If it has jumped, or only just begun, nothing shows when
// the lines since its last tick came, so what they showed is dropped.
pub fn Recorder.tick(edit self, previous: Time?, now: Time) {
  if previous is some(last) and (now - last).abs() <= longest_silence {
    @date_glimpses(min(last, now), max(last, now))
  } else {
    @drop_undated_glimpses()
  }
}

// A glimpse lies strictly between its two times. So one that's in a known second gets the seconds
// on either side, and then meets just the windows that have its own.
fn Recorder.end_glimpsed_second(edit self) {
  if @glimpsed_second is some(second) { @date_glimpses(second - 1, second + 1) }
}

fn Recorder.date_glimpses(edit self, after: Int, before: Int) {
  @log.glimpses.append(glimpses_of(@headings, @wind_angles, after, before))
  @drop_undated_glimpses()
}

fn Recorder.drop_undated_glimpses(edit self) {
  @headings.clear()
  @wind_angles.clear()
}

pub fn Recorder.skip(edit self, line: Int, reason: Str) {
  claim @log.readings == old @log.readings and @log.motoring == old @log.motoring
  claim @is_next_under_engine == old @is_next_under_engine

  @log.skipped += 1
  if @log.first_problems.size < most_problems_listed {
    @log.first_problems.push(Problem { line, reason })
  }
}

pub fn Recorder.list_engine_column(edit self, name: Str) {
  if not @log.engine_columns.any(it => it.equals_no_case_ascii(name)) {
    @log.engine_columns.push(name)
  }
}

pub fn Recorder.list_instrument_column(edit self, taken: Taken) {
  if not @log.instrument_columns.has(taken) { @log.instrument_columns.push(taken) }
}

pub fn Recorder.finish(take self) -> Log {
  claim result.readings == @log.readings and result.motoring == @log.motoring

  var recorder = self
  recorder.end_glimpsed_second()
  recorder.log
}
