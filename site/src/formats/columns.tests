import ./field { Field }
import ./layout { guess_layout }
import ./log { Problem }
import ../rules/sources { merge }
import ../rules/track { Engine }
import ../tests/fixtures { read_csv }

fn guessed(text: Str) -> Layout { guess_layout(first_header(text)) }

fn titles_in(text: Str) -> List<Text> { first_header(text).titles() }

const usual = Reading {
  time: 1_781_258_400,
  boat_speed: 650,
  wind_speed: 1800,
  wind_angle: -280,
  heading: 2150,
  engine: :off,
}

test "the same reading is found in each logger's dialect" {
  dialects: List<Text> = [
    "time,bsp,aws,awa,hdg,rpm\n2026-06-12T10:00:00Z,6.5,18,-28,215,0\n",
    "!Boat,Utc,BSP,AWA,AWS,COG,HDG,Eng1 RPM\r\n0,46185.416667,6.5,332,18,199,215,0\r\n",
    "# Friday\nDate;Time;STW [kn];AWS (m/s);AWA;Heading;Engine\n2026-06-12;10:00:00;6,5;9,26;-28;215;off",
    "\"timestamp\"\tboat_speed_kmh\taws_kts\tawa_deg\thdt\tmotor\n1781258400\t12.04\t18\t-28\t215\tno",
  ]
  for text in dialects {
    expect read_csv(text).readings == [usual] and read_csv(text).skipped == 0
  }
}

test "speed over the ground and true wind aren't mistaken for what's needed" {
  header = "time,sog,tws,twa,hdg,engine hours"
  layout = guessed(header)
  expect layout.missing() == [Field.boat_speed, :wind_speed, :wind_angle]
  expect layout.engines_among(titles_in(header)).is_empty()
}

test "a bad line is skipped and named, and costs no other" {
  log = read_csv("""
    time,bsp,aws,awa,hdg
    1781258400,6.5,655.35,-28,215
    1781258401,"6.5,18,-28,215

    1781258402,6.5,18,-28
    1781258403,6.5,18,-28,215
    """)
  expect log.readings == [Reading { ..usual, time: 1_781_258_403, engine: :unknown }]
  expect log.first_problems == [
    Problem { line: 2, reason: "Apparent wind speed can't be “655.35”" },
    Problem { line: 3, reason: "It has a stray quote" },
    Problem { line: 5, reason: "Heading is missing" },
  ]
}

test "the engine is heard even on a line that has nothing else" {
  log = read_csv("""
    time,bsp,aws,awa,hdg,rpm
    1781258400,6.5,18,-28,215,
    1781258401,,,,,1800
    1781258402,6.5,18,-28,215,
    1781258403,6.5,18,-28,215,
    """)
  expect log.readings.map(it => it.engine.name) == ["on", "on", "unknown"]
}

test "either of two engines counts, and both have to be off" {
  log = read_csv("""
    time,bsp,aws,awa,hdg,Port RPM,Stbd RPM
    1781258400,6.5,18,-28,215,0,0
    1781258401,6.5,18,-28,215,0,1800
    1781258402,6.5,18,-28,215,1800,0
    1781258403,6.5,18,-28,215,0,
    """)
  expect log.readings.map(it => it.engine.name) == ["off", "on", "on", "unknown"]
}

fn engines_guessed(header: Str) -> List<Size> { guessed(header).engines_among(titles_in(header)) }

test engines_guessed {
  "time,rpm"                => [1]
  "time,rpm,rpm"            => [1, 2]
  "Eng2 RPM,time,rpm"       => [0, 2]
  "engine,time,rpm"         => [0, 2]
  "Shaft RPM,time,motor"    => [0, 2]
  "time,engine hours,speed" => []
}

test "a second day may have its columns in another order" {
  log = read_csv("""
    time,bsp,aws,awa,hdg,rpm
    1781258400,6.5,18,-28,215,0
    time,rpm,aws,bsp,awa,hdg
    1781258400,0,18,6.5,-28,215
    time,bsp,aws,awa,hdg,rpm
    1781258400,6.5,18,-28,215,0
    """)
  expect log.readings == [usual, usual, usual] and log.skipped == 0
}

test "no text makes the reader panic" (text: Text, layout: Layout) {
  expect read_columns(text, layout).first_problems.size <= 5
}

test "a second header that's only half understood stops the reading, and keeps the chosen units" {
  text = """
    time,bsp,aws,awa,hdg,rpm
    time,rpm,paddle,aws,awa,hdg
    1781258400,0,6.5,18,28,215
    time,bsp,awa,aws,hdg,rpm
    1781258400,6.5,-28,9.26,215,0
    """
  chosen = Layout { ..guessed(text), wind_unit: :meters_a_second }
  log = read_columns(text, chosen)
  expect log.first_problems == [
    Problem {
      line: 3,
      reason: "The header above it has no known name for boat speed. Add that day as a log of its own",
    },
  ]
  expect log.readings == [usual]
}

test "an engine column that was chosen by hand is found again under a second header" {
  text = """
    time,bsp,aws,awa,hdg,Diesel
    1781258400,6.5,18,-28,215,0
    time, diesel,bsp,aws,awa,hdg
    1781258400,1800,6.5,18,-28,215
    """
  var chosen = guessed(text)
  chosen.choose_engines(titles_in(text), [5])
  expect read_columns(text, chosen).readings == [usual, Reading { ..usual, engine: :on }]
}

test "a second header is known by the names that were chosen, though none can be guessed" {
  text = """
    zeit,fahrt,wind,winkel,kurs,diesel
    zeit,diesel,fahrt,wind,winkel,kurs
    1781258400,0,6.5,18,-28,215
    """
  var chosen = Layout {}
  for column, field in [Field.time, :boat_speed, :wind_speed, :wind_angle, :heading] {
    chosen.choose(field, column)
  }

  chosen.choose_engines(titles_in(text), [5])
  expect read_columns(text, chosen).readings == [usual]
}

test "a row of units isn't taken for a second header" {
  units = each("UTC,kn,kn,deg,deg,rpm,rpm", "hh:mm:ss,[Kts],knots,°,°M,1/min,revs")
  log = read_csv("""
    time,bsp,aws,awa,hdg,Port RPM,Stbd RPM
    {units}
    1781258400,6.5,18,-28,215,0,0
    """)
  expect log.readings == [usual] and log.skipped == 0
}

test "a stray quote doesn't hide the engine" {
  log = read_csv("""
    time,bsp,aws,awa,hdg,rpm
    1781258400,6.5,18,-28,215,0
    1781258401,"6.5,18,-28,215,1800
    """)
  expect log.readings.map(it => it.engine.name) == ["on"] and log.motoring == [1_781_258_401]
}

table Word  | text: Str | means: Engine {
  zero      | "0"       | :off
  zeros     | " 0.00"   | :off
  off       | "Off"     | :off
  not_true  | "FALSE"   | :off
  blank     | ""        | :unknown
  missing   | "N/A"     | :unknown
  revs      | "1800"    | :on
  barely    | "0.4"     | :on
  astern    | "-900"    | :on
  running   | "on"      | :on
  gibberish | "0ff?"    | :on
}

table Dialect | separator: Str | ending: Str {
  commas      | ","            | "\n"
  semicolons  | ";"            | "\r\n"
  tabs        | "\t"           | "\n"
}

type Flaw = whole | no_wind | failed_paddle | no_time | stray_quote

// A row with a `new_order` starts another day, whose columns are moved round by that many places.
data Row { port: Word, starboard: Word, flaw: Flaw, new_order: u8? }

fn line_of(cells: [Text], order: Int, dialect: Dialect) -> Text {
  (cells[order % 7..] + cells[..order % 7]).join(dialect.separator) + dialect.ending
}

fn text_of(rows: [Row], dialect: Dialect) -> Text {
  names: List<Text> = ["time", "bsp", "aws", "awa", "hdg", "Port RPM", "Stbd RPM"]
  var order = 0, text = line_of(names, 0, dialect)
  for at, row in rows {
    if row.new_order is some(given) {
      order = Int(given)
      text.add(line_of(names, order, dialect))
    }

    var cells: List<Text> = [
      "{usual.time + at}",
      "6.5",
      "18",
      "-28",
      "215",
      row.port.text,
      row.starboard.text,
    ]
    match row.flaw {
      :whole => {}
      :no_wind => cells[2] = ""
      :failed_paddle => cells[1] = "655.35"
      :no_time => cells[0] = "?"
      :stray_quote => cells[1] = "\"6.5"
    }

    text.add(line_of(cells, order, dialect))
  }

  text
}

fn Row.says_on(self) -> Bool { @port.means == :on or @starboard.means == :on }

// A whole row answers for the engine in the flawed rows on either side of it too.
fn engine_by_model(rows: [Row], at: Size) -> Engine {
  from = rows[..at].find_last_where(it => it.flaw == :whole).map(it => it + 1) else 0
  to = rows[at + 1..].find_where(it => it.flaw == :whole).map(it => at + 1 + it) else rows.size
  if rows[from..to].any(it => it.says_on()) { return :on }
  if rows[at].port.means == :off and rows[at].starboard.means == :off { :off } else { :unknown }
}

test "the engine is read as a plain model reads it, whatever is wrong with a row" (
  rows: List<Row>,
  dialect: Dialect,
) {
  var readings = List<Reading>(), motoring = List<Time>()
  for at, row in rows {
    if row.flaw == :whole {
      readings.push(Reading { ..usual, time: usual.time + at, engine: engine_by_model(rows, at) })
    } else if row.flaw != :no_time and row.says_on() {
      motoring.push(usual.time + at)
    }
  }

  log = read_csv(text_of(rows, dialect))
  expect log.readings == readings
  expect log.motoring == motoring
  expect log.skipped == rows.size - readings.size
}

// `is_engine` is what a navigator would expect to be guessed from the name.
table Extra | title: Str         | is_engine: Bool {
  rpm       | "RPM"              | true
  generator | "Gen RPM"          | true
  shaft     | "shaft_rpm"        | true
  tacho     | "Tacho (rpm)"      | true
  revs      | "Stbd revs"        | true
  engine    | "Engine"           | true
  second    | "Engine 2"         | true
  port      | "Port motor"       | true
  status    | "Eng2 running"     | true
  diesel    | "Diesel"           | false
  hours     | "Engine hours"     | false
  heat      | "Port engine temp" | false
  depth     | "Depth"            | false
}

// `is_overruled` means that the navigator says the opposite of the guess.
data ExtraColumn { extra: Extra, is_overruled: Bool, first_day: Word, second_day: Word, rank: u8 }

fn ExtraColumn.counts(self) -> Bool { @extra.is_engine != @is_overruled }

fn day_with(columns: [ExtraColumn], word_in: fn(ExtraColumn) -> Word) -> Text {
  names = columns.map(it => ",{it.extra.title}").join("")
  cells = columns.map(it => ",{word_in(it).text}").join("")
  "time,bsp,aws,awa,hdg{names}\n{usual.time},6.5,18,-28,215{cells}\n"
}

fn engine_of_all(words: [Word]) -> Engine {
  if words.any(it => it.means == :on) { return :on }
  if not words.is_empty() and words.all(it => it.means == :off) { :off } else { :unknown }
}

test "every engine's column is heard on every day, and no other" (drawn: List<ExtraColumn>) {
  columns = Extra.all.filter_map(extra => drawn.first_where(it => it.extra == extra))
  text = day_with(columns, it => it.first_day)
    + day_with(columns.sorted_by(it => it.rank), it => it.second_day)
  var chosen = guessed(text)
  if columns.any(it => it.is_overruled) {
    engines = List.filled_by(columns.size, at => at).filter(at => columns[at].counts())
    chosen.choose_engines(titles_in(text), engines.map(at => at + 5))
  }

  heard = columns.filter(it => it.counts())
  expect read_columns(text, chosen).readings.map(it => it.engine)
    == [engine_of_all(heard.map(it => it.first_day)), engine_of_all(heard.map(it => it.second_day))]
}

// Where the first day has its engine, the second has its heel.
test "motoring isn't read by the columns of an earlier day" {
  header = each(
    "Zeit,Fahrt,Wind,Winkel,Kurs,Lage,Diesel",
    "# time,bsp,aws,awa,hdg,heel,rpm",
    "# Zeit,Fahrt,Wind,Winkel,Kurs,Lage,Diesel",
    "\"time,bsp,aws,awa,hdg,heel,rpm",
  )
  log = read_csv("""
    time,bsp,aws,awa,hdg,rpm,heel
    1781258400,6.5,18,-28,215,0,20
    {header}
    1781344800,6.5,18,-28,215,0,1800
    1781344801,6.5,18,-28,215,0,1800
    """)
  expect log.readings.all(it => it.time == usual.time or it.engine == :on)
}

test "a comma in a note doesn't move another value into the engine's column" {
  log = read_csv("""
    time,bsp,aws,awa,hdg,note,heel,rpm
    1781258400,6.5,18,-28,215,no wind, motoring,0,1800
    """)
  expect log.readings.is_empty() and log.skipped == 1
}

test "a comment that lists some of the columns isn't a header" {
  log = read_csv("""
    time,bsp,aws,awa,hdg,rpm
    # Checked today: date, time, heading, engine
    1781258400,6.5,18,-28,215,0
    """)
  expect log.readings == [usual]
}

test "a separator at the end of a row isn't another value" {
  expect read_csv("time,bsp,aws,awa,hdg,rpm\n1781258400,6.5,18,-28,215,0,\n").readings == [usual]
}

test "a second day may have another separator" {
  log = read_csv("""
    time,bsp,aws,awa,hdg,rpm
    1781258400,6.5,18,-28,215,0
    time;bsp;aws;awa;hdg;rpm
    1781258400;6,5;18;-28;215;0
    """)
  expect log.readings == [usual, usual]
}

type Heading = plain | commented | misquoted | foreign

// What may come among a day's rows. Only `spilled` is a row, with a separator in its note.
type Entry = sound | spilled | remark | comment | dropout

data LaterDay { heading: Heading, dialect: Dialect, order: u8, entries: List<Entry> }

fn LaterDay.line(self, cells: Str) -> Text {
  line_of(cells.split('|').list().map(it => copy it), Int(@order), @dialect)
}

fn LaterDay.text(self) -> Text {
  names = @line("time|note|bsp|aws|awa|hdg|rpm")
  header = match @heading {
    :plain => names
    :commented => "# {names}"
    :misquoted => "\"{names}"
    :foreign => @line("Zeit|Notiz|Fahrt|Wind|Winkel|Kurs|Diesel")
  }

  header
    + @entries
      .map(entry => match entry {
        :sound => @line("{usual.time}|J1|6.5|18|-28|215|0")
        :spilled => @line("{usual.time}|J{@dialect.separator}2|6.5|18|-28|215|0")
        :remark => "Reefed, and changed to the J2\n"
        :comment => "# Recalibrated: bsp, aws, awa, hdg, and the rest\n"
        :dropout => @line("N/A|N/A|N/A|N/A|N/A|N/A|N/A")
      })
      .join("")
}

// A wrong column would give another value, since no two of a row's are alike.
test "a row is read by its own header, or else counted as unread" (days: List<LaterDay>) {
  log = read_csv("time,note,bsp,aws,awa,hdg,rpm\n" + days.map(it => it.text()).join(""))
  readable =
    days.filter(it => it.heading != :foreign).sum(day => day.entries.count(it => it == :sound))
  expect log.readings.all(it => it == Reading { ..usual, engine: it.engine })
  expect log.readings.size == readable
  expect log.skipped == days.sum(day => day.entries.count(it => it != :comment)) - readable
}

// 18 knots is 33.34 km/h, 20.71 mph and 9.26 m/s.
test "a unit that the log states is used" {
  text = each(
    "time,bsp,AWS (kph),awa,hdg,rpm\n1781258400,6.5,33.34,-28,215,0",
    "time,bsp,AWS (mph),awa,hdg,rpm\n1781258400,6.5,20.71,-28,215,0",
    "time,bsp,aws,awa,hdg,rpm\nUTC,kn,m/s,deg,deg,rpm\n1781258400,6.5,9.26,-28,215,0",
    "time,bsp,aws,awa,hdg (rad),rpm\n1781258400,6.5,18,-28,3.7525,0",
  )
  expect read_csv(text).readings == [usual]
}

// `per_knot` is how many of the unit make a knot.
table SpeedIn | sign: Str                 | per_knot: F64 {
  unstated    | ""                        | 1.0
  kn          | "kn"                      | 1.0
  knots       | "Knots"                   | 1.0
  nautical    | "nautical miles per hour" | 1.0
  meters      | "m/s"                     | 0.514444
  mps         | "mps"                     | 0.514444
  snake       | "m_s"                     | 0.514444
  inverse     | "m s-1"                   | 0.514444
  m_sec       | "m/sec"                   | 0.514444
  in_full     | "meters per second"       | 0.514444
  british     | "Metres/Second"           | 0.514444
  kilometers  | "km/h"                    | 1.852
  kph         | "KPH"                     | 1.852
  kmph        | "kmph"                    | 1.852
  km_in_full  | "kilometres per hour"     | 1.852
  miles       | "mph"                     | 1.150779
  mi_h        | "mi/h"                    | 1.150779
  mi_in_full  | "miles per hour"          | 1.150779
}

// `mangled` is a degree sign from a file that isn't in UTF-8.
table AngleIn | sign: Str  | per_degree: F64 {
  unstated    | ""         | 1.0
  degrees     | "deg"      | 1.0
  ring        | "°"        | 1.0
  mangled     | "\u{fffd}" | 1.0
  radians     | "rad"      | 0.01745329
  rads        | "rads"     | 0.01745329
  in_full     | "Radians"  | 0.01745329
}

type Stated = in_brackets | as_a_suffix | in_a_row_below | in_a_bare_row | after_blank_lines

data DayInUnits { boat: SpeedIn, wind: SpeedIn, vane: AngleIn, compass: AngleIn, stated: Stated }

// A speed with no unit of its own is in the first day's.
fn SpeedIn.under(self, first: SpeedIn) -> SpeedIn {
  if self == :unstated { first } else { self }
}

fn DayInUnits.text(self, first: DayInUnits) -> Text {
  columns: List<(Text, Text)> = [
    ("bsp", @boat.sign),
    ("aws", @wind.sign),
    ("awa", @vane.sign),
    ("hdg", @compass.sign),
  ]
  signs = columns.map(it => it.1).join(",")
  header = match @stated {
    :in_brackets => "time,{columns.map(it => "{it.0} ({it.1})").join(",")},rpm"
    :as_a_suffix => "time,{columns.map(it => "{it.0}_{it.1}").join(",")},rpm"
    :in_a_row_below => "time,bsp,aws,awa,hdg,rpm,heel\nUTC,{signs},rpm,deg"
    :in_a_bare_row => "time,bsp,aws,awa,hdg,rpm\n{if signs == ",,," { "" } else { ",{signs}," }}"
    :after_blank_lines => "time,bsp,aws,awa,hdg,rpm,heel\n\n \r\nUTC,{signs},rpm,deg\n"
  }

  speeds = "{6.5 * @boat.under(first.boat).per_knot},{18.0 * @wind.under(first.wind).per_knot}"
  "{header}\n{usual.time},{speeds},{-28.0 * @vane.per_degree},{215.0 * @compass.per_degree},0\n"
}

test "each day's values are read in the units that it states" (days: List<DayInUnits>) {
  log = read_csv(days.map(it => it.text(days[0])).join(""))
  expect log.readings == days.map(_ => usual) and log.skipped == 0
}

// The first and last second that an engine is on between its words. A time is its last three
// digits.
fn seconds_running(engine_names: Str, rows: List<Text>) -> (Int, Int)? {
  lines = rows.map(it => "1781258{it}\n").join("")
  stints = merge([read_csv("time,bsp,aws,awa,hdg,{engine_names}\n{lines}").source(true)]).stints
  seconds = List
    .filled_by(1000, it => it)
    .filter(it => { stints.meet(1_781_258_000 + it, 1_781_258_000 + it) })

  (try seconds.first(), try seconds.last())
}

test "two engines with one name each have their own words" {
  expect seconds_running("rpm,RPM", ["000,,,,,1800,", "010,,,,,,0", "120,,,,,0,"]) == (0, 119)
}

test "a log that has its newest row first is followed in order of time" {
  expect seconds_running("rpm", ["300,,,,,0", "200,,,,,0", "100,,,,,1800"]) == (100, 199)
}

test "a zero that may have moved from another column doesn't stop the engine" {
  rows: List<Text> = ["000,,,,,,,1800", "050,,,,,no wind, motoring,0,1800", "120,,,,,,,0"]
  expect seconds_running("note,heel,rpm", rows) == (0, 119)
}

test "a word whose time can't be read gets the log's next time" {
  rows: List<Text> = ["0?0,,,,,1800", "011,6,10,53,90,", "1?0,,,,,0", "131,6,10,53,90,"]
  expect seconds_running("rpm", rows) == (11, 130)
}

table Which | before: Str | after: Str {
  only      | ""          | ""
  port      | "Port "     | ""
  numbered  | ""          | " 2"
  instance  | "N2K "      | " Instance 0"
  with_unit | "Stbd "     | " (1/min)"
}

table Quantity | words: Str           | is_engine: Bool {
  rpm          | "Engine RPM"         | true
  speed        | "Engine Speed"       | true
  short        | "Eng Speed"          | true
  hours        | "Engine Hours"       | false
  heat         | "Engine Temperature" | false
  boat         | "Boat Speed"         | false
}

type Spelling = spaced | lower | upper | snake | joined

fn Spelling.of_name(self, name: Str) -> Text {
  match self {
    :spaced => name
    :lower => name.lower_ascii()
    :upper => name.upper_ascii().replace(" ", "")
    :snake => name.lower_ascii().replace(" ", "_")
    :joined => name.replace(" ", "")
  }
}

test "a column is taken for an engine by what it measures, however that's spelled" (
  which: Which,
  quantity: Quantity,
  spelling: Spelling,
) {
  spelled = spelling.of_name("{which.before}{quantity.words}{which.after}")
  expect engines_guessed("time,{spelled}").has(1) == quantity.is_engine
}

table Machine | title: Str {
  engine      | "Engine"
  motor       | "Motor"
  port        | "Port Engine"
  second      | "Eng 2"
  bracketed   | "Engine (Port)"
  diesel      | "Diesel"
}

// How a column's name ends. `asks_if_off` means that yes is its answer for an engine that's off.
table Question | ending: Str         | asks_if_off: Bool {
  unsaid       | ""                  | false
  on           | " On"               | false
  on_or_off    | " On/Off"           | false
  on_off       | " On Off"           | false
  off_or_on    | " Off-On"           | false
  run_or_off   | " Run/Off"          | false
  legend       | " (0=Off)"          | false
  square       | " [0 Off]"          | false
  bare_legend  | " 0=Off"            | false
  off          | " Off"              | true
  is_off       | " Is Off"           | true
  off_state    | " Off State"        | true
  with_legend  | " Off (1=Yes/0=No)" | true
}

table Answer | yes: Str | no: Str {
  digits     | "1"      | "0"
  decimals   | " 1.0"   | "0.0"
  words      | "Yes"    | "no"
  logic      | "true"   | "FALSE"
}

data Switch { machine: Machine, question: Question, answer: Answer, state: Engine }
type Switches = List<Switch> where 1 <= it.size <= 2

// What a logger would write for the engine's real state.
fn Switch.cell(self) -> Str {
  if @state == :unknown { return "n/a" }
  if (@state == :off) == @question.asks_if_off { @answer.yes } else { @answer.no }
}

test "an engine is read as it really was, whichever way its column asks" (
  switches: Switches,
  is_snake_case: Bool,
  is_under_a_later_header: Bool,
) {
  spelling = if is_snake_case { Spelling.snake } else { :spaced }
  names = switches.map(it => spelling.of_name(it.machine.title + it.question.ending))
  cells = switches.map(it => copy it.cell()).join(",")
  first = "time,bsp,aws,awa,hdg,{names.join(",")}\n"
  later = if is_under_a_later_header { "time,aws,bsp,awa,hdg,{names.join(",")}\n" } else { "" }
  text = "{first}{later}{usual.time},6.5,18,-28,215,{cells}\n"
  var chosen = guessed(text)
  chosen.choose_engines(titles_in(text), List.filled_by(names.size, it => it + 5))
  states = switches.map(it => it.state)
  real: Engine = if states.has(:on) { :on } else if states.has(:unknown) { :unknown } else { :off }
  expect read_columns(text, chosen).readings.map(it => it.engine) == [real]

  // A row that gives no reading reports the same, and starts the same stint.
  log = read_columns("{first}{later}{usual.time},,,,,{cells}\n", chosen)
  expect log.motoring.is_empty() == (real != :on)
  expect log.words.any((_, words) => words.any(it => it.says == :on)) == (real == :on)
}

// The title and the unit of the wind's column, given its name and the cell below that.
fn wind_column(name: Str, below: Str) -> (Text, Text) {
  taken = read_csv("time,bsp,{name},awa,hdg\nUTC,kn,{below},deg,deg").instrument_columns[1]
  (taken.title, taken.unit.label())
}

test wind_column {
  "aws", " m/s "     => ("aws (m/s)", "m/s")
  "aws", "ft/s"      => ("aws", "knots")
  "AWS (mph)", "m/s" => ("AWS (mph) (m/s)", "mph")
  "awskmh", ""       => ("awskmh", "km/h")
  "awskmh", "m/s"    => ("awskmh (m/s)", "m/s")
  "awsms", "ft/s"    => ("awsms", "m/s")
  "awsms", "windkn"  => ("awsms (windkn)", "knots")
}

test "a remark, a row or a header under the names isn't taken for their units" {
  second = each("# wind, m/s", "1781258400,6.5,18,-28,215,0,m/s", "time,ms,bsp,aws,awa,hdg,rpm")
  expect titles_in("time,bsp,aws,awa,hdg,rpm,note\n{second}").join(",")
    == "time,bsp,aws,awa,hdg,rpm,note"
}

test "a row of units that isn't used is listed" {
  log = read_csv(
    "time,bsp,aws,awa,hdg,rpm\n# Friday\nUTC,kn,m/s,deg,deg,rpm\n1781258400,6.5,18,-28,215,0"
  )
  expect log.readings == [usual]
  expect log.first_problems
    == [Problem { line: 3, reason: "Its units aren't used, since it isn't right under a header" }]
}
