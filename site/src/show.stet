// How numbers and times are written, on the page and in its files.
import time
import ./rules/units { Time }

// Hundredths of a knot, as in 7.10.
pub fn knots(speed: Int) -> Text { (F64(speed) / 100.0).to_fixed(2) }

pub fn signed_knots(speed: Int) -> Text { "{sign(speed)}{knots(speed.abs())}" }

// Tenths of a degree, as in 42.0°.
pub fn degrees(angle: Int) -> Text { "{(F64(angle) / 10.0).to_fixed(1)}°" }

pub fn signed_degrees(angle: Int) -> Text { "{sign(angle)}{degrees(angle.abs())}" }

pub fn off_the_bow(angle: Int) -> Text {
  "{degrees(angle.abs())} {if angle < 0 { "port" } else { "starboard" }}"
}

pub fn sign(number: Int) -> Str {
  if number < 0 { "−" } else if number > 0 { "+" } else { "" }
}

// The table's headings have no needless decimals.
pub fn wind_mark(speed: Int) -> Text { "{F64(speed) / 100.0}" }

pub fn angle_mark(angle: Int) -> Text { "{F64(angle) / 10.0}" }

pub fn readings(count: Int) -> Text {
  "{count.with_commas()} {if count == 1 { "reading" } else { "readings" }}"
}

// Only all is 100%, and only none is 0%.
pub fn share(part: Int, whole: Int) -> Text {
  if part == 0 { return "0%" }
  if part == whole { return "100%" }
  if 100 * part < whole { return "<1%" }
  "{min((200 * part + whole) / (2 * whole), 99)}%"
}

pub fn ordinal(number: Int) -> Text {
  ending = match if 11 <= number % 100 <= 13 { 0 } else { number % 10 } {
    1 => "st"
    2 => "nd"
    3 => "rd"
    else => "th"
  }

  "{number}{ending}"
}

pub fn duration(seconds: Int) -> Text {
  if seconds < 60 { return "{seconds} s" }
  if seconds < 3600 { return "{seconds / 60} min" }
  "{seconds / 3600} h {(seconds % 3600 / 60).zero_pad(2)} min"
}

fn moment(at: Time) -> Moment {
  Moment.checked_from_ms(at * 1000) else panic("a Time is within a Moment's range")
}

// As in 12 Jun.
pub fn day(at: Time) -> Text {
  date = time.date(moment(at))
  "{date.day} {time.month_names[date.month - 1].first_bytes(3)}"
}

pub fn clock(at: Time) -> Text {
  "{(at / 3600 % 24).zero_pad(2)}:{(at / 60 % 60).zero_pad(2)}"
}

pub fn instant(at: Time) -> Text { "{day(at)} {clock(at)}:{(at % 60).zero_pad(2)}" }

pub fn span(from: Time, to: Time) -> Text {
  end = if from / 86_400 == to / 86_400 { clock(to) } else { "{day(to)} {clock(to)}" }
  "{day(from)} {clock(from)} to {end}"
}

pub fn timestamp(at: Time) -> Text {
  "{time.date(moment(at))}T{clock(at)}:{(at % 60).zero_pad(2)}Z"
}

expect knots(710) == "7.10" and signed_knots(-5) == "−0.05" and signed_degrees(30) == "+3.0°"
expect wind_mark(600) == "6" and wind_mark(750) == "7.5" and angle_mark(425) == "42.5"
expect [share(0, 0), share(1, 500), share(2, 3), share(999, 1000)] == ["0%", "<1%", "67%", "99%"]
expect [ordinal(51), ordinal(12), ordinal(93), ordinal(75)] == ["51st", "12th", "93rd", "75th"]
expect [duration(59), duration(119), duration(3900)] == ["59 s", "1 min", "1 h 05 min"]
expect instant(1_781_258_407) == "12 Jun 10:00:07"
expect timestamp(1_781_258_407) == "2026-06-12T10:00:07Z"
