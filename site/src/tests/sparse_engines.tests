// Follows generated reports of two engines from a log's text to the verdicts.
import ./fixtures { reach_sentences, read_csv, rmc, ten_o_clock }
import ../formats/log { Log }
import ../formats/nmea { read_nmea }
import ../rules/helpers { judge_all }
import ../rules/sources { merge }

table Pause     | seconds: Int {
  no_time       | 0
  a_moment      | 1
  a_while       | 127
  eight_min     | 473
  ten_minutes   | 600
  just_too_long | 601
}

table Says | cell: Str {
  on       | "1800"
  off      | "0"
  nothing  | ""
}

type Line = whole | no_instruments | stray_quote | under_a_new_header
type Format = csv | nmea
type Step = Int where 5 <= it <= 15

data Report { pause: Pause, is_port: Bool, says: Says, line: Line }
type Reports = List<Report> where it.size <= 6

fn Report.as_csv(self, time: Int, has_instruments: Bool) -> Text {
  instruments = if has_instruments { "6,10,53.1,90" } else { ",,," }
  (port, starboard) = if @is_port { (@says.cell, "") } else { ("", @says.cell) }
  match @line {
    :whole => "{time},{instruments},{port},{starboard}\n"
    :no_instruments => "{time},,,,,{port},{starboard}\n"
    :stray_quote => "{time},\"{instruments},{port},{starboard}\n"
    :under_a_new_header =>
      "STBD RPM,PORT RPM,time,bsp,aws,awa,hdg\n{starboard},{port},{time},{instruments}\n{header}"
  }
}

fn Report.as_nmea(self, time: Int, has_instruments: Bool) -> Text {
  instruments = if has_instruments { reach_sentences } else { "" }
  "{rmc(time)}{instruments}$ERRPM,E,{if @is_port { 2 } else { 1 }},{@says.cell},,A\n"
}

const header = "time,bsp,aws,awa,hdg,Port RPM,Stbd RPM\n"

// The lines are put in order of time, with the instruments first in each second.
fn read_reports(format: Format, instruments: [Int], reports: [(Int, Report)]) -> Log {
  lines = instruments.map(time => match format {
    :csv => (time, "{time},6,10,53.1,90,,\n")
    :nmea => (time, rmc(time) + reach_sentences)
  })
    + reports.map(((time, report)) => match format {
      :csv => (time, report.as_csv(time, not instruments.is_empty()))
      :nmea => (time, report.as_nmea(time, not instruments.is_empty()))
    })

  text = lines.sorted_by(it => it.0).map(it => it.1).join("")
  match format {
    :csv => read_csv(header + text)
    :nmea => read_nmea(text)
  }
}

// The first and last second of each stretch that an engine is on until its next word.
fn stretches_in(reports: [(Int, Report)]) -> List<(Int, Int)> {
  var stretches = List<(Int, Int)>()
  for at, (time, report) in reports {
    if report.says != :on { continue }
    (next, _) = reports[at + 1..].first_where(
      it => it.1.is_port == report.is_port and it.1.says != :nothing
    ) else continue
    if time < next <= time + 600 { stretches.push((time, next - 1)) }
  }

  stretches
}

test "an engine is on until its next word within ten minutes, and no longer" (
  drawn: Reports,
  format: Format,
  step: Step,
  has_own_instruments: Bool,
  is_vouched: Bool,
) {
  var now = ten_o_clock + 100, reports = List<(Int, Report)>()
  for report in drawn {
    now += report.pause.seconds
    reports.push((now, report))
  }

  times = List.filled_by((now + 200 - ten_o_clock) / step, it => ten_o_clock + it * step)
  logs: List<Log> = if has_own_instruments {
    [read_reports(format, times, reports)]
  } else {
    [read_reports(:csv, times, []), read_reports(format, [], reports)]
  }

  all = judge_all(merge(logs.map(it => it.source(is_vouched))))
  stretches = stretches_in(reports)
  expect all.size >= times.size - 1
  for judged in all {
    (start, end) = (judged.sample.time - 45, judged.sample.time + 15)
    if stretches.any(((first, last)) => first <= end and start <= last) {
      expect judged.verdict == :engine
    } else if judged.verdict == :engine {
      // A report by itself also counts against the readings on each side, and stays fresh in
      // NMEA for 5 seconds.
      expect reports.any(((time, report)) => {
        report.says == :on and start - step - 5 <= time <= end + step
      })
    }
  }
}
