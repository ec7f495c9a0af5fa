// What a column's name says about it.
import ./values { Unit }

// These say which engine a column is about, or that it's the engine's state.
const engine_qualifiers =
  "port stbd starboard left right main aux wing p s on off run running state status is"

// "AWS (m/s)" and "aws_kn" both become "aws".
pub fn bare_name(name: Str) -> Text {
  var bare = ""
  for byte in name.lower_ascii().cut('(').0.cut('[').0.bytes {
    if byte is 'a'..='z' | '0'..='9' { bare.push(byte) }
  }

  for unit in "knots kts kt kn kmh mps ms deg".words() {
    if bare.strip_suffix(unit) is some(rest) { return rest }
  }

  bare
}

pub fn unit_in(name: Str) -> Unit? {
  lower = name.lower_ascii()
  if lower.contains("km") { return :kilometers_an_hour }
  if lower.contains("m/s") or lower.ends_with("mps") or lower.ends_with("ms") {
    return :meters_a_second
  }

  if lower.contains("kn") or lower.contains("kt") { :knots } else { none }
}

// "PortEngine_2" becomes "port" and "engine".
fn words_in(name: Str) -> List<Text> {
  var spaced = "", was_lower = false
  for byte in name.bytes {
    if byte is 'A'..='Z' and was_lower { spaced.push(' ') }
    if byte is 'a'..='z' | 'A'..='Z' { spaced.push(byte) } else { spaced.push(' ') }
    was_lower = byte is 'a'..='z'
  }

  spaced.lower_ascii().words().list().map(it => copy it)
}

// Whether a column seems to say if an engine is running, unlike its hours or its temperature.
pub fn names_an_engine(name: Str) -> Bool {
  words = words_in(name)
  if words.any(it => it.contains("rpm") or it is "revs" | "revolutions") { return true }
  rest = words.filter(it => not engine_qualifiers.words().list().has(it))
  bare_name(name) is "engine" | "engineon" | "motor" or rest.join(" ") is "engine" | "eng" | "motor"
}

// How many different cells could be names. A number or a date couldn't.
pub fn count_names(cells: [Text]) -> Size {
  Set.of(cells.filter(it => not it.is_empty() and it[0] is not ('0'..='9' | '-' | '+' | '.'))).size
}

fn is_a_unit(cell: Str) -> Bool {
  cell.contains("°") or words_in(cell).join("")
    is "kn" | "kt" | "kts" | "knot" | "knots" | "ms" | "mps" | "kmh" | "kph" | "mph" | "deg" | "degt" | "degm" | "degree" | "degrees" | "rad" | "radians"
}

// Such a row has the units of two speeds and two angles, though one of them may be strange.
pub fn is_row_of_units(cells: [Text]) -> Bool { cells.count(it => is_a_unit(it)) >= 3 }

test names_an_engine {
  "rpm"               => true
  "Eng1 RPM"          => true
  "Stbd engine (RPM)" => true
  "ENGINEON"          => true
  "PortEngine_2"      => true
  "Motor (1/0)"       => true
  "engine_status"     => true
  "Engine hours"      => false
  "engineTemp"        => false
  "Port"              => false
  ""                  => false
}
