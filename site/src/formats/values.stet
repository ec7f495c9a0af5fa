// Reads the single values that loggers write. Each function gives none for one that makes no sense.
import time
import ../rules/track { Engine }
import ../rules/units { Angle, Bearing, Speed, Time, angle_of, bearing_of }

// A speed's unit.
pub table Unit       | label: Str | in_knots: F64 {
  knots              | "knots"    | 1.0
  meters_a_second    | "m/s"      | 3600.0 / 1852.0
  kilometers_an_hour | "km/h"     | 1000.0 / 1852.0
  miles_an_hour      | "mph"      | 1609.344 / 1852.0
}

pub type AngleUnit = degrees | radians

// Drops a byte-order mark, and ends every line in the same way.
pub fn tidy(text: Str) -> Text {
  (text.strip_prefix("\u{feff}") else text).replace("\r\n", "\n").replace("\r", "\n")
}

// The decimal mark may be a comma.
pub fn read_number(text: Str) -> F64? {
  number = try if text.has(',') {
    text.trim().replace(",", ".").to_float()
  } else {
    text.trim().to_float()
  }

  if number.is_finite() { number } else { none }
}

// A failed sensor often writes something like 655.35 or -999, so speeds stop at 100 knots.
pub fn read_speed(text: Str, unit: Unit = :knots) -> Speed? {
  Speed.of(try ((try read_number(text)) * unit.in_knots * 100.0).round().to_int(0, 10_000))
}

// Some loggers go from -180 to 180, and others from 0 to 360.
pub fn read_angle(text: Str, unit: AngleUnit = :degrees) -> Angle? {
  angle_of(try read_tenths(text, -1800, unit))
}

pub fn read_bearing(text: Str, unit: AngleUnit = :degrees) -> Bearing? {
  bearing_of(try read_tenths(text, 0, unit))
}

fn read_tenths(text: Str, least: i16, unit: AngleUnit) -> i32? {
  number = try read_number(text)
  degrees = if unit == :radians { number.to_degrees() } else { number }
  tenths = try (degrees * 10.0).round().to_int()
  if least <= tenths <= 3600 { i32(tenths) } else { none }
}

// Anything that isn't plainly off or plainly missing counts as on.
pub fn read_engine(text: Str) -> Engine {
  spec word = text.trim().lower_ascii()
  claim (result == :off) == match read_number(text) {
    some(revs) => revs == 0.0
    none => word is "off" | "no" | "false" | "stopped"
  }

  claim (result == :unknown)
    == (read_number(text) is none and word is "" | "-" | "--" | "na" | "n/a" | "nan" | "null")

  if read_number(text) is some(revs) {
    return if revs == 0.0 { :off } else { :on }
  }

  match text.trim().lower_ascii() {
    "" | "-" | "--" | "na" | "n/a" | "nan" | "null" => :unknown
    "off" | "no" | "false" | "stopped" => :off
    else => :on
  }
}

// For a column like "engine_off". Anything that isn't plainly yes or plainly missing counts as on.
pub fn read_engine_off(text: Str) -> Engine {
  claim (result == :off) == match read_number(text) {
    some(number) => number == 1.0
    none => text.trim().lower_ascii() is "yes" | "true"
  }

  claim (result == :unknown) == (read_engine(text) == :unknown)

  if read_engine(text) == :unknown { return :unknown }
  is_off = match read_number(text) {
    some(number) => number == 1.0
    none => text.trim().lower_ascii() is "yes" | "true"
  }

  if is_off { :off } else { :on }
}

// A time with no zone is taken as UTC.
pub fn read_time(text: Str) -> Time? {
  if read_number(text) is some(number) { return time_of_number(number) }
  stamp = text.trim().replace("/", "-").replace(" ", "T")
  moment = try (time.parse(stamp) else time.parse("{stamp}Z"))
  Time.of(moment.ms().floor_div(1000))
}

// The three ways of counting don't overlap for any date from 1982 to 2096.
fn time_of_number(number: F64) -> Time? {
  spreadsheet_days_before_1970 = 25_569.0
  seconds = if 30_000.0 <= number <= 72_000.0 {
    ((number - spreadsheet_days_before_1970) * 86_400.0).round()
  } else if 3.0e8 <= number <= 4.0e9 {
    number.floor()
  } else if 3.0e11 <= number <= 4.0e12 {
    (number / 1000.0).floor()
  } else {
    return none
  }

  Time.of(try seconds.to_int())
}

test read_time {
  "2026-06-12T10:00:00Z"      => 1_781_258_400
  "2026-06-12 10:00:00"       => 1_781_258_400
  "2026/06/12 10:00:00.750"   => 1_781_258_400
  "2026-06-12T12:00:00+02:00" => 1_781_258_400
  "1781258400"                => 1_781_258_400
  "1781258400999"             => 1_781_258_400
  "46185.4166667"             => 1_781_258_400
  "10:00:00"                  => none
  "06/12/2026 10:00:00"       => none
  "17"                        => none
}

test read_speed {
  " 6.25", :knots              => 625
  "6,25", :knots               => 625
  "5", :meters_a_second        => 972
  "18.52", :kilometers_an_hour => 1000
  "655.35", :knots             => none
  "-999", :knots               => none
  "NaN", :knots                => none
}

test read_angle {
  "-32.5" => -325
  "327.5" => -325
  "360"   => 0
  "361"   => none
}

test read_engine {
  "0"       => :off
  "OFF"     => :off
  "1850"    => :on
  "idle"    => :on
  "1,850.5" => :on
  " "       => :unknown
}

test read_engine_off {
  "TRUE" => :off
  "1"    => :off
  "0"    => :on
  "2"    => :on
  "off"  => :on
  "on"   => :on
  "N/A"  => :unknown
}
