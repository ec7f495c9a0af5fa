// Reads NMEA 0183, in which each instrument speaks in its own time. A reading is put together from
// their latest words whenever the GPS gives a new second.
import ./clocks { number_clocks }
import ./log { Log }
import ./recorder { Recorder, EngineReport, follows, reports_engine_at }
import ./values { Unit, read_angle, read_bearing, read_engine, read_speed, read_time }
import ../rules/sieve { longest_silence }
import ../rules/track { Engine, Reading, either_engine }
import ../rules/units { Angle, Bearing, Speed, Time }

// A value that's older than this is only used if it came since the previous time.
const freshest_seconds = 5

const lines_that_show_the_format = 100

// `at` is the latest time that the GPS had given when the value came.
data Heard<T> { value: T, at: Time? }

// A time's sender is its talker and kind of sentence, and which of their clocks it's from.
data Stamp { sender: Text, time: Time }

// `clock_sender` is the sender that last moved the clock. `other_clocks` has the first time that
// each other sender has given since then, if that was passed over.
type Listener {
  recorder: Recorder = Recorder(),
  clock: Time? = none,
  clock_sender: Text = "",
  other_clocks: Map<Text, Time> = Map(),
  boat_speed: Heard<Speed>? = none,
  wind: Heard<(Speed, Angle)>? = none,
  heading: Heard<Bearing>? = none,
  engines: Map<Text, Heard<Engine>> = Map(),
  heading_kind: Text? = none,
}

// A logger may put a time of its own before the dollar sign.
fn sentence_in(line: Str) -> Str? {
  sentence = (try line.cut('$').1).trim()
  if sentence.size > 6 and sentence[5] == ',' { sentence } else { none }
}

// AIS, which is about other ships, has an exclamation mark in place of the dollar sign.
fn is_beside_the_point(line: Str) -> Bool {
  line.is_blank() or line.starts_with("#") or line.contains("!AI") or line.starts_with("!")
}

pub fn is_nmea(text: Str) -> Bool {
  var sentences = 0, others = 0
  for line in text.split('\n') {
    if sentence_in(line) is not none {
      sentences += 1
    } else if not is_beside_the_point(line) {
      others += 1
    }

    if sentences == 2 or others == lines_that_show_the_format { break }
  }

  sentences == 2
}

// The fields of a sentence, or none if it has a checksum that doesn't match.
fn fields_of(sentence: Str) -> List<Str>? {
  (body, checksum) = sentence.cut('*')
  if checksum is some(written) {
    var sum = u8(0)
    for byte in body.bytes { sum ^= byte }
    if written.first_bytes(2).parse_digits(16) != some(Int(sum)) { return none }
  }

  body.split(',').list()
}

// `clock` is like 103059.50.
fn time_of(year: Str, month: Str, day: Str, clock: Str) -> Time? {
  (hour, minute, second) = (try clock.slice(0, 2), try clock.slice(2, 4), try clock.slice(4, 6))
  read_time("{year}-{month}-{day}T{hour}:{minute}:{second}Z")
}

fn time_in(kind: Str, fields: [Str]) -> Time? {
  match (kind, fields) {
    ("ZDA", [_, clock, day, month, year, ..]) => time_of(year, month, day, clock)
    ("RMC", [_, clock, "A", _, _, _, _, _, _, date, ..]) =>
      time_of("20{try date.slice(4, 6)}", try date.slice(2, 4), try date.slice(0, 2), clock)
    else => none
  }
}

// Each line's stamp, if it gives the time. A GPS that speaks several times a second only gets one
// for the first.
fn stamps_in(lines: [Str]) -> List<Stamp?> {
  var by_address = Map<Text, List<(Int, Time)>>()
  for at, line in lines {
    if not line.contains("RMC") and not line.contains("ZDA") { continue }
    fields = fields_of(sentence_in(line) else continue) else continue
    time = time_in(fields[0].slice(2, 5) else continue, fields) else continue
    edit given = by_address.get_or_insert(fields[0], [])
    if given.last()?.1 != some(time) { given.push((at, time)) }
  }

  var stamps = List<Stamp?>.filled(lines.size, none)
  for address, given in by_address {
    for i, clock in number_clocks(given.map(it => it.1)) {
      (at, time) = given[i]
      stamps[at] = Stamp { sender: "{address} {clock}", time }
    }
  }

  stamps
}

table unit_named(letter: Str) -> Unit? {
  "N"  => :knots
  "M"  => :meters_a_second
  "K"  => :kilometers_an_hour
  else => none
}

fn wind_speed_in(kind: Str, fields: [Str]) -> Speed? {
  match (kind, fields) {
    ("MWV", [_, _, "R", speed, unit, "A", ..]) => read_speed(speed, unit: try unit_named(unit))
    ("VWR", [_, _, _, speed, ..]) => read_speed(speed)
    else => none
  }
}

// An angle that's marked invalid may still show a tack, but a zero then only fills the field.
fn wind_angle_in(kind: Str, fields: [Str]) -> Angle? {
  match (kind, fields) {
    ("MWV", [_, angle, "R", _, _, "V", ..]) if read_angle(angle) == some(0) => none
    ("MWV" | "VWR", [_, angle, "R", ..]) => read_angle(angle)
    ("VWR", [_, angle, "L", ..]) => read_angle("-{angle}")
    else => none
  }
}

fn heading_in(kind: Str, fields: [Str]) -> Bearing? {
  if kind is "HDG" | "HDM" | "HDT" { read_bearing(try fields.get(1)) } else { none }
}

// Which engine or shaft a sentence is about, and its state. V marks a value as invalid, and an
// invalid zero doesn't show that the engine is off.
fn engine_in(fields: [Str]) -> EngineReport? {
  [address, source, number, revs, ..] = fields else return none
  if address.slice(2, 5) != some("RPM") { return none }
  state = read_engine(revs)
  is_in_doubt = state == :off and fields.get(5) == some("V")
  EngineReport { engine: "{source}{number}", state: if is_in_doubt { :unknown } else { state } }
}

// The fields of each sentence in a line, even if its checksum is wrong, or it runs several
// together.
fn rough_sentences_in(line: Str) -> List<List<Str>> {
  line.split('$').list().map(it => it.cut('*').0.trim().split(',').list())
}

fn engines_in(line: Str) -> List<EngineReport> {
  if not line.contains("RPM") { return [] }
  rough_sentences_in(line).filter_map(fields => engine_in(fields))
}

// A running engine is believed whatever is wrong with its line.
spec fn says_engine_on(line: Str) -> Bool { engines_in(line).any(it => it.state == :on) }

fn Listener.hear(edit self, fields: [Str]) {
  kind = fields[0].slice(2, 5) else return
  (heading, wind_angle) = (heading_in(kind, fields), wind_angle_in(kind, fields))
  if heading is some(value) { @hear_heading(kind, value) }
  if wind_angle is some(angle) and wind_speed_in(kind, fields) is some(speed) {
    @wind = Heard { value: (speed, angle), at: @clock }
  }

  if engine_in(fields) is some(report) {
    @engines[report.engine] = Heard { value: report.state, at: @clock }
  }

  if kind == "VHW" and fields.get(5) is some(written) and read_speed(written) is some(value) {
    @boat_speed = Heard { value, at: @clock }
  }

  @glimpse(kind, heading, wind_angle)
}

fn Listener.glimpse(edit self, kind: Str, heading: Bearing?, wind_angle: Angle?) {
  @recorder.glimpse(if @heading_kind == some(kind) { heading } else { none }, wind_angle)
}

// A damaged line gives no reading, but may show a maneuver.
fn Listener.glimpse_roughly(edit self, line: Str) {
  for fields in rough_sentences_in(line) {
    kind = fields[0].slice(2, 5) else continue
    @glimpse(kind, heading_in(kind, fields), wind_angle_in(kind, fields))
  }
}

// True and magnetic headings differ, so mixing them would look like turning. Another kind only
// takes over after the readings have had a gap, across which no headings are compared.
fn Listener.hear_heading(edit self, kind: Str, value: Bearing) {
  has_lapsed = match (@heading, @clock) {
    (some(Heard { at: some(at), .. }), some(now)) =>
      (now - at).abs() > freshest_seconds + longest_silence
    else => true
  }

  if has_lapsed { @heading_kind = kind }
  if @heading_kind == some(kind) { @heading = Heard { value, at: @clock } }
}

fn fresh<T: Copy + Owned>(heard: Heard<T>?, previous: Time, now: Time) -> T? {
  found = try heard
  at = try found.at
  if at == previous or 0 <= now - at <= freshest_seconds { found.value } else { none }
}

// It's only off if every engine that has ever spoken has said so lately.
fn Listener.engine_at(self, previous: Time, now: Time) -> Engine {
  claim (result == :on)
    == any _, heard in @engines { fresh(heard, previous, now) == some(Engine.on) }
  claim (result == :off)
    == (@engines.size > 0
      and every _, heard in @engines { fresh(heard, previous, now) == some(Engine.off) })

  var state = if @engines.size == 0 { Engine.unknown } else { :off }
  for _, heard in @engines {
    state = either_engine(state, fresh(heard, previous, now) else :unknown)
  }

  state
}

type Silent { instrument: Text }

fn Listener.reading_at(self, previous: Time, now: Time) -> Reading {
  (wind_speed, wind_angle) = fresh(@wind, previous, now)
    else fail Silent { instrument: "apparent wind (MWV or VWR)" }
  Reading {
    time: now,
    boat_speed: fresh(@boat_speed, previous, now)
      else fail Silent { instrument: "boat speed (VHW)" },
    wind_speed,
    wind_angle,
    heading: fresh(@heading, previous, now)
      else fail Silent { instrument: "heading (HDG, HDM or HDT)" },
    engine: @engine_at(previous, now),
  }
}

// Two clocks that disagree would give each second two readings. So another only takes over if it's
// a little ahead, or once the present one has stopped.
fn Listener.hear_time(edit self, line: Int, sender: Str, now: Time) {
  if @clock == some(now) { return }
  if sender != @clock_sender
      and @clock is some(clock)
      and not (0 < now - clock <= longest_silence) {
    since = copy @other_clocks.get_or_insert(sender, now)
    if (now - since).abs() <= freshest_seconds { return }
  }

  @clock_sender = sender
  @other_clocks = Map()
  @tick(line, now)
}

fn Listener.tick(edit self, line: Int, now: Time) {
  @recorder.tick(@clock, now)
  previous = replace(edit @clock, now) else return
  reading = @reading_at(previous, now) catch e {
    @recorder.skip(line, "There's no recent {e.instrument}")
    return
  }

  @recorder.add(reading, [])
}

fn Listener.read_line(edit self, line_number: Int, line: Str, stamp: Stamp?) {
  claim follows(@recorder.log, old @recorder.log)
  claim if says_engine_on(line) {
    @recorder.is_next_under_engine
      and if @clock is some(now) { reports_engine_at(@recorder.log, now) }
  }

  // A new reading has the GPS's time, and the engine is as it was last heard, or else on.
  claim every added in (old @recorder.log.readings.size)..@recorder.log.readings.size {
    reading = @recorder.log.readings[added]
    @clock == some(reading.time)
      and old @clock is some(previous)
      and (reading.engine == :on or reading.engine == (old self).engine_at(previous, reading.time))
  }

  var is_damaged = false
  if stamp is some(given) {
    @hear_time(line_number, given.sender, given.time)
  } else if sentence_in(line) is some(sentence) {
    match fields_of(sentence) {
      some(fields) => @hear(fields)
      none => {
        is_damaged = true
        @recorder.skip(line_number, "Its checksum is wrong")
      }
    }
  } else if not line.has('$') and not is_beside_the_point(line) {
    @recorder.skip(line_number, "It isn't an NMEA sentence. Add CSV as a log of its own")
  }

  if is_damaged or line.find('$') != line.find_last('$') { @glimpse_roughly(line) }
  @recorder.hear(engines_in(line), @clock, is_damaged)
}

pub fn read_nmea(text: Str) -> Log {
  lines = text.split('\n').list()
  stamps = stamps_in(lines)
  var listener = Listener {}
  for at, line in lines { listener.read_line(at + 1, line, stamps[at]) }
  if listener.clock is none {
    listener.recorder.skip(lines.size, "The log never gives the time (RMC or ZDA)")
  }

  listener.recorder.finish()
}
