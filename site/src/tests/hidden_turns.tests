// Maneuvers that only show on lines that give no reading.
import test_tabs
import ./fixtures {
  go_to, header, kept_speeds, log_of, open_saved, reach_sentences, read_csv, rmc, set_damping,
  ten_o_clock, times_of, usual_row, verdicts,
}
import ../formats/log { Log }
import ../formats/nmea { read_nmea }
import ../rules/helpers { judge_all }
import ../rules/sieve { Limits }
import ../rules/sources { merge }
import ../rules/wind { Calibration, VaneOffset }

// The boat takes 40 seconds to recover from the ten rows that have `turning`.
fn with_a_tack(turning: Str) -> Text {
  log_of(row => match row {
    150..=159 => turning
    160..=199 => "4,8.94,63.4,90,0"
    else => usual_row
  })
}

test "a tack counts though the paddlewheel is blank during it" with test_tabs {
  blank = each(",10,-53.1,200,0", ",10,-53.1,90,0", ",10,53.1,200,0")
  tab = open_saved([with_a_tack(blank)])
  expect verdicts(tab)
    == ["Kept: 158 (54%)", "Maneuver: 60 (21%)", "Near a gap: 62 (21%)", "Unsteady: 10 (3%)"]
  turning = times_of(tab, "maneuver")
  expect (turning[0], turning[59]) == ("10:02:15", "10:03:24")
  expect kept_speeds(tab).all(it => it == "6.00")
}

test "damping doesn't let in the recovery from such a tack" with test_tabs {
  tab = open_saved([with_a_tack(",10,-53.1,200,0")])
  set_damping(tab, 30)
  expect verdicts(tab)
    == ["Kept: 153 (53%)", "Maneuver: 60 (21%)", "Near a gap: 62 (21%)", "Unsteady: 15 (5%)"]
  expect kept_speeds(tab).all(it => it == "6.00")
}

test "the vane's offset decides which side such a wind angle is on" with test_tabs {
  log = log_of(row => if row == 150 { ",10,-2,90,0" } else { usual_row })
  tab = open_saved([log])
  go_to(tab, "Calibrate")
  tab.type("Wind vane", "19")
  expect verdicts(tab) == ["Kept: 177 (59%)", "Maneuver: 60 (20%)", "Near a gap: 62 (21%)"]
  go_to(tab, "Calibrate")
  tab.type("Wind vane", "20")
  expect verdicts(tab) == ["Kept: 237 (79%)", "Near a gap: 62 (21%)"]
}

test "a turn counts though it comes between two of the GPS's times" with test_tabs {
  seconds = List.filled_by(300, second => {
    time = if second % 10 == 0 { rmc(ten_o_clock + second) } else { "" }
    heading = if 152 <= second <= 157 { "150.0" } else { "90.0" }
    "{time}{reach_sentences.replace("90.0", heading)}$ERRPM,E,1,0,,A\n"
  })

  tab = open_saved([seconds.join("")])
  expect verdicts(tab) == ["Kept: 15 (52%)", "Maneuver: 7 (24%)", "Near a gap: 7 (24%)"]
  turning = times_of(tab, "maneuver")
  expect (turning[0], turning[6]) == ("10:02:20", "10:03:20")
}

// The boat sails on 355° with the wind at 53°, except for what these lines show. There are only a
// few moments, so that lines often share a second or a window.
type Moment = Int where 0 <= it <= 11
type Veer = Int where -35 <= it <= 35

table Wind  | degrees: Int {
  usual     | 53
  also      | 54
  fine      | 5
  ahead     | 0
  just_over | -5
  port      | -53
  deep      | 175
  gybed     | -175
}

data Showing<Flaw> { moment: Moment, veer: Veer, wind: Wind, flaw: Flaw }

fn Showing.second(self) -> Int { [0, 7, 60, 61, 62, 75, 90, 91, 120, 136, 199, 200][@moment] }

fn Showing.heading(self) -> Int { (355 + @veer) % 360 }

// What a line showed, at some time from `first` to `last`.
data Shown { first: F64, last: F64, heading: Int = 355, wind: Int = 53 }

fn is_maneuver_by_model(all: [Shown], second: Int, limits: Limits, vane: Int) -> Bool {
  (start, end) = (F64(second - limits.settle_seconds), F64(second + 15))
  around =
    all.filter(it => it.first <= end and start <= it.last) + [Shown { first: end, last: end }]
  around.any(it => (10 * it.wind + vane + 3600) % 3600 > 1800) or around.any(a => around.any(b => {
    limits.turn_degrees < (a.heading - b.heading + 360) % 360 < 360 - limits.turn_degrees
  }))
}

fn expect_maneuvers(logs: [Log], seconds: [Int], shown: [Shown], limits: Limits, vane: VaneOffset) {
  track = merge(logs.map(it => it.source(true)))
  all = judge_all(track, limits: limits, calibration: Calibration { vane })
  expect all.map(it => it.sample.time - ten_o_clock) == seconds
  expect all.filter(it => it.verdict == :maneuver).map(it => it.sample.time - ten_o_clock)
    == seconds.filter(it => is_maneuver_by_model(shown, it, limits, vane))
}

type RowFlaw =
  | no_paddle
  | failed_cups
  | only_heading
  | only_angle
  | stray_quote
  | too_wide
  | no_time

type Rows = List<Showing<RowFlaw>> where it.size <= 8

test "a row's heading and wind angle count whatever else is wrong with it, if it has a time" (
  odd: Rows,
  has_own_log: Bool,
  limits: Limits,
  vane: VaneOffset,
) {
  var rows = List<(Int, Text)>(), shown = List<Shown>()
  for line in odd {
    (time, wind, heading) = (ten_o_clock + line.second(), line.wind.degrees, line.heading())
    rows.push(
      (
        line.second(),
        match line.flaw {
          :no_paddle => "{time},,10,{wind},{heading},0\n"
          :failed_cups => "{time},6,655.35,{wind},{heading},0\n"
          :only_heading => "{time},,,,{heading},\n"
          :only_angle => "{time},,,{wind},-999,\n"
          :stray_quote => "{time},\"6,10,{wind},{heading},0\n"
          :too_wide => "{time},6,10,{wind},{heading},0,7\n"
          :no_time => "?,6,10,{wind},{heading},0\n"
        },
      )
    )
    if line.flaw == :no_time { continue }
    shown.push(Shown {
      first: F64(line.second()),
      last: F64(line.second()),
      heading: if line.flaw == :only_angle { 355 } else { heading },
      wind: if line.flaw == :only_heading { 53 } else { wind },
    })
  }

  seconds = List.filled_by(201, it => it).filter(second => not rows.any(it => it.0 == second))
  good = seconds.map(it => (it, "{ten_o_clock + it},6,10,53,355,0\n"))
  parts: List<List<(Int, Text)>> = if has_own_log {
    [good, rows]
  } else {
    [(good + rows).sorted_by(it => it.0)]
  }

  logs = parts.map(part => read_csv(header + part.map(it => it.1).join("")))
  expect_maneuvers(logs, seconds, shown, limits, vane)
}

type SentenceFlaw =
  | none_at_all
  | wrong_checksum
  | run_together
  | no_wind_speed
  | invalid
  | older_kind

type Sentences = List<Showing<SentenceFlaw>> where it.size <= 8
type GpsStep = Int where 1 <= it <= 17

fn sentences_of(line: Showing<SentenceFlaw>) -> Text {
  (compass, angle) = ("$IIHDG,{line.heading()},,,,", (line.wind.degrees + 360) % 360)
  match line.flaw {
    :none_at_all => "{compass}\n$IIMWV,{angle},R,10,N,A\n"
    :wrong_checksum => "{compass}*ZZ\n$IIMWV,{angle},R,10,N,A*ZZ\n"
    :run_together => "$GPGSV,1,1{compass}$IIMWV,{angle},R,10,N,A\n"
    :no_wind_speed => "{compass}\n$IIMWV,{angle},R,,N,A\n"
    :invalid => "{compass}\n$IIMWV,{angle},R,10,N,V\n"
    :older_kind =>
      "{compass}\n$IIVWR,{line.wind.degrees.abs()},{if angle > 180 { "L" } else { "R" }},,N\n"
  }
}

// The usual sentences end each second, so the odd ones are in no reading.
test "a sentence counts in each window that reaches between the GPS's times, unless that's a gap" (
  odd: Sentences,
  step: GpsStep,
  limits: Limits,
  vane: VaneOffset,
) {
  usual = reach_sentences.replace("53.1", "53").replace("90.0", "355")
  var text = copy usual, shown = List<Shown>()
  for second in 0..=200 {
    if second % step == 0 { text.add(rmc(ten_o_clock + second)) }
    for line in odd.filter(it => it.second() == second) {
      text.add(sentences_of(line))
      before = second / step * step
      if step > 15 or before + step > 200 { continue }
      is_a_placeholder = line.flaw == :invalid and line.wind == :ahead
      shown.push(Shown {
        first: F64(before) + 0.1,
        last: F64(before + step) - 0.1,
        heading: line.heading(),
        wind: if is_a_placeholder { 53 } else { line.wind.degrees },
      })
    }

    text.add(usual)
  }

  seconds = List.filled_by(200 / step, it => (it + 1) * step)
  expect_maneuvers([read_nmea(text)], seconds, shown, limits, vane)
}

test "lines that give no reading fill no silence" {
  log = log_of(it => if 140 <= it < 155 { ",10,53.1,90,0" } else { usual_row })
  all = judge_all(merge([read_csv(log).source(true)]))
  expect all.size == 285 and all.count(it => it.verdict == :gap) == 62 + 62
}
