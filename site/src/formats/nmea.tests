import ./log { Problem }
import ../rules/sources { merge }
import ../rules/track { Track }
import ../tests/fixtures { rmc, ten_o_clock }

const instruments = "$IIVHW,,T,,M,6.50,N,,K\n$IIMWV,332.0,R,18.0,N,A\n$IIHDG,215.0,,,,\n"

fn tick(second: Int) -> Text { "$GPZDA,1000{second.zero_pad(2)}.00,12,06,2026,,\n" }

test "sentences are put together into a reading at each new second" {
  log = read_nmea("""
    $GPRMC,095959,A,5045.0,N,00118.0,W,6.9,210.0,120626,,
    10:00:00.1 $IIVHW,,T,,M,6.50,N,,K
    $IIMWV,332.0,R,9.26,M,A
    $IIMWV,315.0,T,13.0,N,A
    $HCHDM,215.0,M
    $HCHDT,212.0,T
    $ERRPM,E,1,0,,A
    $GPRMC,100000,A,5045.0,N,00118.0,W,6.9,210.0,120626,,
    $GPZDA,100000.00,12,06,2026,,
    $IIVWR,30.0,L,17.0,N,,,,
    $GPZDA,100001.00,12,06,2026,,
    """)
  first = Reading {
    time: 1_781_258_400,
    boat_speed: 650,
    wind_speed: 1800,
    wind_angle: -280,
    heading: 2150,
    engine: :off,
  }

  expect log.readings
    == [first, Reading { ..first, time: first.time + 1, wind_speed: 1700, wind_angle: -300 }]
  expect log.skipped == 0
}

test "an instrument that falls silent isn't believed for long" {
  log = read_nmea(tick(0) + instruments + tick(1) + tick(5) + tick(6))
  expect log.readings.map(it => (it.time % 60, it.engine)) == [(1, Engine.unknown), (5, :unknown)]
  expect log.first_problems
    == [Problem { line: 7, reason: "There's no recent apparent wind (MWV or VWR)" }]
}

test "one of two engines is enough" {
  log = read_nmea(tick(0) + instruments + "$ERRPM,E,1,1800,,A\n$ERRPM,E,2,0,,A\n" + tick(1))
  expect log.readings.map(it => it.engine) == [Engine.on]
}

// The engine in the only reading, which comes after these lines.
fn engine_after(lines: Str) -> Engine {
  read_nmea("{tick(0)}{instruments}{lines}\n{tick(1)}").readings[0].engine
}

test engine_after {
  "$ERRPM,E,1,0,,A"                        => :off
  "$ERRPM,E,1,0"                           => :off
  "$ERRPM,E,1,0,,V"                        => :unknown
  "$ERRPM,E,1,0,,A*00"                     => :unknown
  "$ERRPM,E,1,,,A\n$ERRPM,E,2,0,,A"        => :unknown
  "$ERRPM,E,1,1800,,V"                     => :on
  "$ERRPM,S,1,-300,,A"                     => :on
  "$ERRPM,E,1,0,,A\n$ERRPM,E,1,1800,,A*00" => :on
  "$ERRPM,E,1,0,,A\n$GPHDT,274.07,T*03$ERRPM,E,1,1800,,A" => :on
}

test "an engine that's off doesn't speak for one that was running and fell silent" {
  seconds = List.filled_by(7, second => "{instruments}$ERRPM,E,2,0,,A\n{tick(second + 1)}")
  log = read_nmea(tick(0) + "$ERRPM,E,1,1800,,A\n" + seconds.join(""))
  expect log.readings.map(it => it.engine.name).join(" ") == "on on on on on unknown unknown"
}

test "checksums are checked" {
  expect fields_of("GPHDT,274.07,T*03") == some(["GPHDT", "274.07", "T"])
  expect fields_of("GPHDT,274.08,T*03") is none
}

expect is_nmea(instruments) and not is_nmea("time,bsp,aws,awa,hdg\n1781258400,6.5,18,-28,215")

// What one engine sends in a second. `means` is none if that leaves its last word standing.
table Report      | tail: Str?   | means: Engine? | is_running: Bool {
  silent          | none         | none           | false
  stopped         | "0.0,,A"     | :off           | false
  running         | "1800,,A"    | :on            | true
  invalid         | "0,,V"       | :unknown       | false
  blank           | ",,A"        | :unknown       | false
  garbled_stopped | "0,,A*ZZ"    | none           | false
  garbled_running | "1800,,A*ZZ" | none           | true
}

data Second { engines: [Report; 2], has_instruments: Bool }
type Seconds = List<Second> where it.size < 60

fn text_of(seconds: [Second]) -> Text {
  var text = tick(0)
  for at, second in seconds {
    if second.has_instruments { text.add(instruments) }
    for number, report in second.engines {
      if report.tail is some(tail) { text.add("$ERRPM,E,{number},{tail}\r\n") }
    }

    text.add(tick(at + 1))
  }

  text
}

fn Second.has_running_engine(self) -> Bool { @engines.any(it => it.is_running) }

// The last word of each engine that has spoken. One that's over 5 seconds old is unknown.
fn last_words(seconds: [Second]) -> List<Engine> {
  [0, 1].filter_map(number => {
    at = try seconds.find_last_where(it => it.engines[number].means is not none)
    if seconds.size - at <= 5 { seconds[at].engines[number].means } else { Engine.unknown }
  })
}

test "the engine is heard as a plain model hears it" (seconds: Seconds) {
  start = 1_781_258_400
  ticks = List
    .filled_by(seconds.size, at => at + 1)
    .filter(now => seconds[max(now - 5, 0)..now].any(it => it.has_instruments))
  log = read_nmea(text_of(seconds))
  expect log.readings.map(it => it.time - start) == ticks
  for at, second in seconds {
    expect log.motoring.has(start + at) == second.has_running_engine()
  }

  // A reading answers for the engine from the reading before it until the one after.
  for at, now in ticks {
    around = seconds[(ticks.get(at - 1) else 0)..(ticks.get(at + 1) else seconds.size)]
    words = last_words(seconds[..now])
    expected: Engine = if around.any(it => it.has_running_engine()) or words.has(:on) {
      :on
    } else if words.is_empty() or words.has(:unknown) {
      :unknown
    } else {
      :off
    }

    expect log.readings[at].engine == expected
  }
}

// Ten seconds of a day, with a heading sentence of the given kind.
fn ten_seconds(day: Int, heading_kind: Str) -> Text {
  List
    .filled_by(
      10,
      second => tick(second).replace(",12,", ",{day},") + instruments.replace("HDG", heading_kind),
    )
    .join("")
}

test "a second day's compass may send another kind of heading" {
  log = read_nmea(ten_seconds(12, "HDG") + ten_seconds(13, "HDT"))
  expect log.readings.size == 19 and log.skipped == 0
}

const ais = "!AIVDM,1,1,,A,13aEOK?P00PD2wVMdLDRhgvL289?,0*26\n"

test "a log may begin with other ships' positions" {
  expect is_nmea(ais.repeat(100) + ten_seconds(12, "HDG"))
}

test "rows of CSV after the sentences aren't dropped in silence" {
  log = read_nmea(ten_seconds(12, "HDG") + "time,bsp,aws,awa,hdg,rpm\n1781258400,6,18,28,215,1800")
  expect log.skipped == 2
}

type Compass = hdg | hdm | hdt

// Before each day's sentences come some lines that are no loss, and some that can't be read.
data Outing { compass: Compass, ships: u8, comments: u8, rows_of_csv: Bool }
type Outings = List<Outing> where 1 <= it.size <= 18

test "a day is read as it would be alone, whatever comes before it" (outings: Outings) {
  var text = "", alone = List<Reading>()
  for at, outing in outings {
    day = ten_seconds(10 + at, outing.compass.name.upper_ascii())
    text.add("# Recorded by the logger at the chart table\n\n".repeat(Int(outing.comments)))
    text.add(ais.repeat(Int(outing.ships)))
    if outing.rows_of_csv { text.add("1781258400,6,18,28,215,0\n") }
    text.add(day)
    alone.extend(read_nmea(day).readings)
  }

  // A day's first second has nothing of its own to make a reading from.
  log = read_nmea(text)
  expect is_nmea(text)
  expect log.readings.filter(it => it.time % 60 > 0) == alone and alone.size == 9 * outings.size
  expect log.skipped == outings.count(it => it.rows_of_csv)
}

// An old GPS whose week counter has rolled over is 1024 weeks behind.
test "two clocks that disagree don't make each second count twice" {
  seconds = List.filled_by(10, second => {
    "{tick(second)}{instruments}$GPRMC,10000{second},A,,,,,,,271006,,\n{instruments}"
  })

  expect read_nmea(seconds.join("")).readings.size == 9
}

table Drift       | seconds: Int {
  agrees          | 0
  a_moment_behind | -2
  gps_time        | 18
  local_time      | 7200
  rolled_over     | -1024 * 7 * 86_400
}

type Lifetime = Int where 1 <= it <= 60

// The boat's speed goes up by a hundredth each second, which shows how far the readings get.
test "a minute counts once whatever a second clock says, and goes on if the first one stops" (
  drift: Drift,
  first_lasts: Lifetime,
) {
  seconds = List.filled_by(60, second => {
    heard = instruments.replace("6.50", "6.{second.zero_pad(2)}")
    first = if second < first_lasts { tick(second) } else { "" }
    "{first}{heard}{rmc(1_781_258_400 + second + drift.seconds)}{heard}"
  })

  readings = Track(read_nmea(seconds.join("")).readings).readings

  // The first second gives no reading, and a change of clock may cost six more.
  expect 53 <= readings.size <= 59
  if first_lasts == 60 or drift == :agrees { expect readings.size == 59 }
  ends_during_the_change = 54 <= first_lasts < 60
  expect ends_during_the_change or readings.any(it => it.boat_speed >= 658)
}

// The first line comes before the GPS has spoken, the second at 0:20 and the third at 0:40.
fn stints_after(first: Str, second: Str, third: Str) -> List<(Int, Int)> {
  text = "{first}\n{tick(0)}{tick(20)}{second}\n{tick(40)}{third}"
  stints = merge([read_nmea(text).source(true)]).stints
  stints.in_order.map(it => (it.from % 60, it.until % 60))
}

test stints_after {
  "$ERRPM,E,1,1800", "$ERRPM,E,1,0", "$ERRPM,E,1,0"    => [(0, 20)]
  "$ERRPM,E,1,1800", "$ERRPM,E,2,0", "$ERRPM,E,1,0"    => [(0, 40)]
  "$ERRPM,E,1,1800", "$ERRPM,E,1,0,,V", ""             => []
  "$ERRPM,E,1,1800", "$ERRPM,E,1,0*00", ""             => [(0, 20)]
  "$ERRPM,E,1,1800", "$ERRPM,E,1,0*00", "$ERRPM,E,1,0" => [(0, 20), (0, 40)]
  "", "$ERRPM,E,1,1800*00", "$ERRPM,E,1,0"             => [(20, 40)]
}

type Rate = Int where 1 <= it <= 25
type Days = Int where 1 <= it <= 3

// `rate` is how many times a second it speaks.
data Gps { drift: Drift, rate: Rate }
type Gpss = List<Gps> where 1 <= it.size <= 3

// Forty seconds on each day, in which the boat's speed is different in every second.
fn heard_with(gpss: [Gps], days: Days, first_lasts: Int, talker_of: fn(Int) -> Text) -> Log {
  var text = ""
  for day in 0..days {
    for second in 0..40 {
      for number, gps in gpss {
        if number == 0 and second >= first_lasts { continue }
        now = ten_o_clock + 86_400 * day + second + gps.drift.seconds
        text.add(rmc(now).replace("$GP", "${talker_of(number)}").repeat(gps.rate))
        text.add(instruments.replace("6.50", "{day + 5}.{second.zero_pad(2)}"))
      }
    }
  }

  read_nmea(text)
}

test "each second counts once, however many GPSs share a talker" (gpss: Gpss, days: Days) {
  readings = heard_with(gpss, days, 40, _ => "GP").readings

  // A clock that's a moment ahead takes over, which may add one reading to a day.
  expect 40 * days - 1 <= readings.size <= 41 * days - 1
  if days == 1 {
    expect readings == heard_with(gpss, 1, 40, number => "G{number}").readings
  }
}

// The first speaks twice or more, since until then the two could be one clock that has moved on.
test "a second GPS with the same talker takes over as one with its own would" (
  drift: Drift,
  more_seconds: Lifetime,
) {
  first_lasts = 1 + more_seconds
  gpss = [Gps { drift: :agrees, rate: 1 }, Gps { drift, rate: 1 }]
  expect heard_with(gpss, 1, first_lasts, _ => "GP").readings
    == heard_with(gpss, 1, first_lasts, number => "G{number}").readings
}

// A stretch of one clock's times, on a day that's numbered from the first.
data Stretch { day: u8, step: u8, count: Lifetime }

test "one clock is followed at once to any other day, however seldom it speaks" (
  drawn: List<Stretch>,
) {
  var times = List<Time>(), days = Set<u8>()
  for stretch in drawn {
    if not days.add(stretch.day) { continue }
    start = ten_o_clock + 86_400 * Int(stretch.day)
    times.extend(List.filled_by(stretch.count, it => start + it * (Int(stretch.step) + 1)))
  }

  log = read_nmea(times.map(it => rmc(it) + instruments).join(""))
  expect log.readings.map(it => it.time) == times[min(1, times.size)..]
}
