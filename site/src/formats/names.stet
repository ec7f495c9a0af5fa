// What a column's name says about it.
import ./values { AngleUnit, Unit }

// These say which engine a column is about, or that it's the engine's state.
const engine_qualifiers =
  "port stbd starboard left right main aux wing p s on off run running state status is"

// A unit's spellings have only their letters, so "m/s", "m_s" and "m s-1" are all "ms".
table spellings_of(unit: Unit) -> Str {
  :knots              => "kn kt kts knot knots nauticalmilesperhour"
  :meters_a_second    => "ms mps msec meterspersecond metrespersecond meterssecond metressecond"
  :kilometers_an_hour => "kmh kmhr kph kmph kilometersperhour kilometresperhour"
  :miles_an_hour      => "mph mih milesperhour"
}

const speed_spellings = Unit.all.map(unit => spellings_of(unit)).join(" ")
const radian_spellings = "rad rads radian radians"

// "°M" is "degm".
const degree_spellings = "deg degt degm degree degrees"

const most_words_in_a_unit = 4

// What may follow an instrument's name, with the longest first.
const unit_endings: List<Text> = "{speed_spellings} ms1 {radian_spellings} deg".words()
  .list()
  .map(it => copy it)
  .sorted_by(it => -it.size)

fn is_among(word: Str, words: Str) -> Bool { words.words().list().has(word) }

// "AWS (m/s)" and "aws_kn" both become "aws".
pub fn bare_name(name: Str) -> Text {
  var bare = ""
  for byte in name.lower_ascii().cut('(').0.cut('[').0.bytes {
    if byte is 'a'..='z' | '0'..='9' { bare.push(byte) }
  }

  for unit in unit_endings {
    if bare.strip_suffix(unit) is some(rest) { return rest }
  }

  bare
}

// The speed's unit that a column's name states, or the cell `below` it in a row of units.
pub fn unit_in(name: Str, below: Str = "") -> Unit? {
  words = words_in(name) + words_in(below)
  for from in 0..words.size {
    for to in from + 1..=min(from + most_words_in_a_unit, words.size) {
      letters = words[from..to].join("")
      if Unit.all.first_where(it => is_among(letters, spellings_of(it))) is some(unit) {
        return unit
      }
    }
  }

  // A short sign may be run together with the rest. Many words have "ms", so that only counts at
  // the end of a name that has no unit below it.
  lower = "{name} {below}".lower_ascii()
  ends_with_ms = below.is_empty() and name.lower_ascii().ends_with("ms")
  if lower.contains("km") or lower.contains("kph") { return :kilometers_an_hour }
  if lower.contains("mph") { return :miles_an_hour }
  if lower.contains("m/s") or lower.contains("mps") or ends_with_ms { return :meters_a_second }
  if lower.contains("kn") or lower.contains("kt") { :knots } else { none }
}

pub fn angle_unit_in(name: Str, below: Str = "") -> AngleUnit {
  words = words_in(name) + words_in(below)
  if words.any(it => is_among(it, radian_spellings)) { :radians } else { :degrees }
}

// "PortEngine_2" becomes "port" and "engine".
fn words_in(name: Str) -> List<Text> {
  var spaced = "", was_lower = false
  for byte in name.bytes {
    if byte is 'A'..='Z' and was_lower { spaced.push(' ') }
    if byte is 'a'..='z' | 'A'..='Z' { spaced.push(byte) } else { spaced.push(' ') }
    was_lower = byte is 'a'..='z'
  }

  spaced.lower_ascii().words().list().map(it => copy it)
}

// Whether a column seems to say if an engine is running, unlike its hours or its temperature.
pub fn names_an_engine(name: Str) -> Bool {
  words = words_in(name)
  if words.any(it => it.contains("rpm") or it is "revs" | "revolutions") { return true }
  rest = words.filter(it => not is_among(it, engine_qualifiers))

  // NMEA 2000 calls RPM "Engine Speed".
  if ["enginespeed", "engspeed"].any(it => rest.join("").contains(it)) { return true }
  bare_name(name) is "engine" | "engineon" | "engineoff" | "motor" | "motoroff"
    or rest.join(" ") is "engine" | "eng" | "motor"
}

// Whether an engine's column is named for the engine and then "off", so that yes means it's off.
// In "Engine on/off" and "Engine (0=off)", that word is only one of the column's values.
pub fn asks_if_off(name: Str) -> Bool {
  title = outside_brackets(name)
  squeezed = title.lower_ascii().replace(" ", "").replace("_", "")
  if ["=off", "off=", "/off", "off/"].any(it => squeezed.contains(it)) { return false }
  words = words_in(title)
  if words.any(it => it is "on" | "run" | "running") { return false }
  if words.any(it => it.ends_with("engineoff") or it.ends_with("motoroff")) { return true }
  words[..(words.find("off") else return false)].any(it => not is_among(it, engine_qualifiers))
}

fn outside_brackets(name: Str) -> Text {
  var outside = "", is_inside = false
  for letter in name.chars {
    if letter is '(' | '[' { is_inside = true }
    outside.push_char(if is_inside { ' ' } else { letter })
    if letter is ')' | ']' { is_inside = false }
  }

  outside
}

// How many different cells could be names. A number or a date couldn't.
pub fn count_names(cells: [Text]) -> Size {
  Set.of(cells.filter(it => not it.is_empty() and it[0] is not ('0'..='9' | '-' | '+' | '.'))).size
}

// A degree sign is replaced by U+FFFD if its file isn't in UTF-8.
pub fn is_a_unit(cell: Str) -> Bool {
  letters = words_in(cell.replace("°", "deg").replace("\u{fffd}", "deg")).join("")
  [speed_spellings[..], radian_spellings, degree_spellings].any(it => is_among(letters, it))
}

// Such a row has the units of two speeds and two angles, though one of them may be strange.
pub fn is_row_of_units(cells: [Text]) -> Bool { cells.count(it => is_a_unit(it)) >= 3 }

expect is_row_of_units(["UTC", "m/s", "°", "[°T]"])
expect not is_row_of_units(["time", "AWA (°)", "TWA (°)", "HDG (°)", "BSP (kn)"])
expect angle_unit_in("awa_rad") == :radians and angle_unit_in("Kurs (Grad)") == :degrees

test names_an_engine {
  "rpm"               => true
  "Eng1 RPM"          => true
  "Stbd engine (RPM)" => true
  "ENGINEON"          => true
  "ENGINEOFF"         => true
  "PortEngine_2"      => true
  "Motor (1/0)"       => true
  "engine_status"     => true
  "Engine 1 Speed"    => true
  "Engine hours"      => false
  "engineTemp"        => false
  "Port"              => false
  ""                  => false
}

test asks_if_off {
  "Engine off?"       => true
  "ENGINEOFF"         => true
  "isEngineOff"       => true
  "engine_off (2)"    => true
  "Engine idle / off" => false
  "Engine cutoff"     => false
  "RPM offset"        => false
  "off"               => false
}
