// Which readings the engine rules out, given what the logs say of it and what's vouched for. Which
// columns are heard is in engine_columns.tests.
import test_tabs { css }
import ./fixtures {
  go_to, header, leg, log_of, nmea_reach, open_saved, open_with, paste_log, reach_sentences,
  read_csv, rmc, ten_o_clock, times_of, usual_row, verdicts,
}
import ../formats/log { Log }
import ../formats/nmea { read_nmea }
import ../rules/helpers { judge_all }
import ../rules/sources { merge }

test "a log that says nothing of the engine counts only once it's vouched for" with test_tabs {
  tab = open_with(header + leg(0, 60, 8.0, 90.0, 6.0, rpm: ""))
  expect tab.count(css(".cell.measured")) == 0
  expect tab.is_visible("The engine's state isn't known around 60 readings, so they don't count.")
  tab.click("Say whether it was off")
  tab.click("The engine was off wherever Paste 1 doesn't say")
  go_to(tab, "Targets")
  expect tab.is_visible("90° in 8 kn: 6.00 kn from 46 readings")
}

test "vouching for one log leaves another's readings out" with test_tabs {
  tab = open_with(header + leg(0, 60, 8.0, 90.0, 6.0, rpm: ""))
  paste_log(tab, header + leg(3600, 50, 8.0, 90.0, 7.5, rpm: ""))
  tab.click("The engine was off wherever Paste 1 doesn't say")
  go_to(tab, "Targets")
  expect tab.is_visible("90° in 8 kn: 6.00 kn from 46 readings")
}

// Of the 46 readings that would be kept, the engine takes 3 before its own and 9 after.
test "vouching doesn't hide an engine that another log reports without any readings"
    with test_tabs {
  tab = open_with(header + leg(0, 60, 8.0, 90.0, 6.0, rpm: ""))
  paste_log(tab, "{header}{ten_o_clock + 150},,,,,1800\n")
  tab.click("The engine was off wherever Paste 1 doesn't say")
  expect verdicts(tab)[..2] == ["Kept: 33 (55%)", "Under engine: 13 (22%)"]
}

// The report comes between two readings, and takes those, the 15 before and the 45 after.
test "one sentence that says the engine ran keeps a minute of NMEA out of the table"
    with test_tabs {
  tab = open_with(nmea_reach(motoring_at: 100))
  expect tab.is_visible("90° in 8 kn: 6.00 kn from 75 readings")
}

fn every_two_minutes(second: Int, word: Str) -> Text {
  if second % 120 == 0 { word } else { "" }
}

test "the blanks between reports of motoring are motoring, whatever is vouched for" with test_tabs {
  tab = open_saved(
    [log_of(it => "6,10,53.1,90,{every_two_minutes(it, "1800")}", rows: 601)],
    is_vouched: each(false, true),
  )
  expect verdicts(tab)[..2] == ["Kept: 0 (0%)", "Under engine: 601 (100%)"]
}

test "one engine's word doesn't stop another" with test_tabs {
  text = log_of(
    it => "6,10,53.1,90,{every_two_minutes(it, "1800")},{every_two_minutes(it - 1, "0")}",
    names: "time,bsp,aws,awa,hdg,port rpm,stbd rpm",
    rows: 601,
  )
  expect verdicts(open_saved([text], is_vouched: each(false, true)))[..2]
    == ["Kept: 0 (0%)", "Under engine: 601 (100%)"]
}

// Fifteen minutes, in which the engine only speaks twice.
fn reach_with_a_stop(stop: Int) -> Text {
  log_of(
    it => "6,10,53.1,90,{if it == 0 { "1800" } else if it == stop { "0" } else { "" }}",
    rows: 901,
  )
}

test "an engine runs until its next word, if that comes within ten minutes" with test_tabs {
  tab = open_saved([reach_with_a_stop(600)], is_vouched: true)
  expect verdicts(tab)[..2] == ["Kept: 240 (27%)", "Under engine: 645 (72%)"]
  kept = times_of(tab, "kept")
  expect (kept[0], kept[239]) == ("10:10:45", "10:14:44")
}

test "the blanks are unknown if the next word comes later" with test_tabs {
  expect verdicts(open_saved([reach_with_a_stop(601)], is_vouched: true))[..2]
    == ["Kept: 839 (93%)", "Under engine: 46 (5%)"]
}

test "an engine runs between its sentences in NMEA too" with test_tabs {
  seconds = List.filled_by(601, it => {
    rmc(ten_o_clock + it) + reach_sentences + every_two_minutes(it, "$ERRPM,E,1,1800,,A\n")
  })

  expect verdicts(open_saved([seconds.join("")], is_vouched: true))[..2]
    == ["Kept: 0 (0%)", "Under engine: 600 (100%)"]
}

test "a log of nothing but the engine counts against another that says it was off" with test_tabs {
  tab = open_saved([log_of(_ => usual_row, rows: 901)])
  paste_log(tab, "{header}{ten_o_clock},,,,,1800\n{ten_o_clock + 600},,,,,0\n")
  expect verdicts(tab)[..2] == ["Kept: 240 (27%)", "Under engine: 645 (72%)"]
}

test "the navigator is only asked to vouch for the blanks that are unknown" with test_tabs {
  tab = open_saved([reach_with_a_stop(600)])
  go_to(tab, "Log")
  expect tab.has_text(css(".question"), "The engine isn't logged for 300 readings.")
}

// The rest follows generated reports of two engines from a log's text to the verdicts.
table Pause     | seconds: Int {
  no_time       | 0
  a_moment      | 1
  a_while       | 127
  eight_min     | 473
  ten_minutes   | 600
  just_too_long | 601
}

table Says | cell: Str {
  on       | "1800"
  off      | "0"
  nothing  | ""
}

type Line = whole | no_instruments | stray_quote | under_a_new_header
type Format = csv | nmea
type Step = Int where 5 <= it <= 15

data Report { pause: Pause, is_port: Bool, says: Says, line: Line }
type Reports = List<Report> where it.size <= 6

fn Report.as_csv(self, time: Int, has_instruments: Bool) -> Text {
  instruments = if has_instruments { "6,10,53.1,90" } else { ",,," }
  (port, starboard) = if @is_port { (@says.cell, "") } else { ("", @says.cell) }
  match @line {
    :whole => "{time},{instruments},{port},{starboard}\n"
    :no_instruments => "{time},,,,,{port},{starboard}\n"
    :stray_quote => "{time},\"{instruments},{port},{starboard}\n"
    :under_a_new_header => "STBD RPM,PORT RPM,time,bsp,aws,awa,hdg\n{starboard},{port},{time},{instruments}\n{two_engines}"
  }
}

fn Report.as_nmea(self, time: Int, has_instruments: Bool) -> Text {
  instruments = if has_instruments { reach_sentences } else { "" }
  "{rmc(time)}{instruments}$ERRPM,E,{if @is_port { 2 } else { 1 }},{@says.cell},,A\n"
}

const two_engines = "time,bsp,aws,awa,hdg,Port RPM,Stbd RPM\n"

// The lines are put in order of time, with the instruments first in each second.
fn read_reports(format: Format, instruments: [Int], reports: [(Int, Report)]) -> Log {
  lines = instruments.map(time => match format {
    :csv => (time, "{time},6,10,53.1,90,,\n")
    :nmea => (time, rmc(time) + reach_sentences)
  })
    + reports.map(((time, report)) => match format {
      :csv => (time, report.as_csv(time, not instruments.is_empty()))
      :nmea => (time, report.as_nmea(time, not instruments.is_empty()))
    })

  text = lines.sorted_by(it => it.0).map(it => it.1).join("")
  match format {
    :csv => read_csv(two_engines + text)
    :nmea => read_nmea(text)
  }
}

// The first and last second of each stretch that an engine is on until its next word.
fn stretches_in(reports: [(Int, Report)]) -> List<(Int, Int)> {
  var stretches = List<(Int, Int)>()
  for at, (time, report) in reports {
    if report.says != :on { continue }
    (next, _) = reports[at + 1..].first_where(
      it => it.1.is_port == report.is_port and it.1.says != :nothing
    ) else continue
    if time < next <= time + 600 { stretches.push((time, next - 1)) }
  }

  stretches
}

test "an engine is on until its next word within ten minutes, and no longer" (
  drawn: Reports,
  format: Format,
  step: Step,
  has_own_instruments: Bool,
  is_vouched: Bool,
) {
  var now = ten_o_clock + 100, reports = List<(Int, Report)>()
  for report in drawn {
    now += report.pause.seconds
    reports.push((now, report))
  }

  times = List.filled_by((now + 200 - ten_o_clock) / step, it => ten_o_clock + it * step)
  logs: List<Log> = if has_own_instruments {
    [read_reports(format, times, reports)]
  } else {
    [read_reports(:csv, times, []), read_reports(format, [], reports)]
  }

  all = judge_all(merge(logs.map(it => it.source(is_vouched))))
  stretches = stretches_in(reports)
  expect all.size >= times.size - 1
  for judged in all {
    (start, end) = (judged.sample.time - 45, judged.sample.time + 15)
    if stretches.any(((first, last)) => first <= end and start <= last) {
      expect judged.verdict == :engine
    } else if judged.verdict == :engine {
      // A report by itself also counts against the readings on each side, and stays fresh in
      // NMEA for 5 seconds.
      expect reports.any(((time, report)) => {
        report.says == :on and start - step - 5 <= time <= end + step
      })
    }
  }
}
