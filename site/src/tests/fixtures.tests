// Logs that are simple enough to work out by hand, and the steps that page tests share.
import test_tabs { BrowserTab, css, open_blank_tab, open_tab, wait }
import ../formats/columns { read_columns }
import ../formats/headers { first_header }
import ../formats/layout { guess_layout }
import ../formats/log { Log }
import ../show

pub const header = "time,bsp,aws,awa,hdg,rpm\n"

// 2026-06-12 at 10:00.
pub const ten_o_clock = 1_781_258_400

// A row every 5 seconds, of what the instruments would show in a steady northerly.
pub fn leg(from: Int, rows: Int, wind: F64, angle: F64, speed: F64, rpm: Str = "0") -> Text {
  ahead = wind * angle.to_radians().cos() + speed
  abeam = wind * angle.to_radians().sin()
  felt = "{ahead.hypot(abeam).to_fixed(2)},{abeam.atan2(ahead).to_degrees().to_fixed(1)}"
  heading = (360.0 - angle).floor_mod(360.0)
  List
    .filled_by(rows, i => "{ten_o_clock + from + 5 * i},{speed},{felt},{heading},{rpm}\n")
    .join("")
}

// Twenty minutes in 8 knots. Each leg loses its first 45 seconds and its last 15, which is 12 of
// its 60 readings, and the log's two ends lose one more each.
//   10:00  beam reach on starboard, at 6.0 and then 6.4 knots  47 kept: 20 slow and 27 fast
//   10:05  beam reach on port, at 5.8                          48 kept
//   10:10  the same under engine, at 7.5                       none kept
//   10:15  150° on starboard, at 5.0                           47 kept
pub fn short_race() -> Text {
  header
    + leg(0, 30, 8.0, 90.0, 6.0)
    + leg(150, 30, 8.0, 90.0, 6.4)
    + leg(300, 60, 8.0, -90.0, 5.8)
    + leg(600, 60, 8.0, -90.0, 7.5, rpm: "1800")
    + leg(900, 60, 8.0, 150.0, 5.0)
}

// 6 knots at 90° in 8 knots of wind, with the engine off.
pub const usual_row = "6,10,53.1,90,0"

// Five minutes at a row a second, unless it's told otherwise. If the boat sails steadily, 238 of
// those readings are kept. `values_at` gives what follows the time in each row.
pub fn log_of(
  values_at: fn(Int) -> Text,
  names: Str = header,
  rows: Int = 300,
  from: Int = 0,
  seconds_apart: Int = 1,
) -> Text {
  "{names.trim()}\n"
    + List
      .filled_by(rows, row => {
        "{show.timestamp(ten_o_clock + from + seconds_apart * row)},{values_at(row)}\n"
      })
      .join("")
}

// 6 knots at 42.0°, in about 8 knots of true wind.
pub fn the_beat() -> Text { log_of(_ => "6,13.2,24.3,90,0") }

// 6.5 knots at 150.0°, in about 10 knots of true wind.
pub fn the_run() -> Text { log_of(_ => "6.5,5.4,113,90,0") }

// The usual row's instruments, in NMEA.
pub const reach_sentences = "$IIVHW,,T,,M,6.00,N,,K\n$IIMWV,53.1,R,10.0,N,A\n$IIHDG,90.0,,,,\n"

pub fn rmc(at: Int) -> Text {
  stamp = show.timestamp(at)
  clock = stamp[11..19].replace(":", "")
  "$GPRMC,{clock},A,,,,,,,{stamp[8..10]}{stamp[5..7]}{stamp[2..4]},,\n"
}

// A beam reach of 200 seconds. The engine runs for one of them, if that's given.
pub fn nmea_reach(motoring_at: Int? = none) -> Text {
  seconds = List.filled_by(200, i => {
    """
      $GPZDA,10{(i / 60).zero_pad(2)}{(i % 60).zero_pad(2)},12,06,2026,,
      $IIVHW,,T,,M,6.00,N,,K
      $IIMWV,306.9,R,10.0,N,A
      $IIHDG,90.0,,,,
      $ERRPM,E,1,{if motoring_at == some(i) { 1800 } else { 0 }},,A
      """
  })

  seconds.join("\n")
}

// Reads a log by the columns that the page would guess.
pub fn read_csv(text: Str) -> Log { read_columns(text, guess_layout(first_header(text))) }

pub fn go_to(tab: BrowserTab, stage: Str) { tab.click(css(".stages b", text: stage)) }

pub fn paste_log(tab: BrowserTab, text: Str) {
  go_to(tab, "Log")
  tab.paste("Instrument readings", text)
  tab.click("Add these readings")
  wait(1s)
}

pub fn set_least_readings(tab: BrowserTab, count: Int) {
  tab.type("Fewest readings", "{count}")
  tab.press("enter")
}

// Opens the page at the targets for a log, with 40 readings enough for a cell.
pub fn open_with(text: Str) -> BrowserTab {
  tab = open_tab("/")
  paste_log(tab, text)
  go_to(tab, "Targets")
  set_least_readings(tab, 40)
  tab
}

// Opens the page on logs that were added on an earlier visit, as Day 0 and so on, which spares it
// working out the sample. One that's none has been lost.
pub fn open_saved(logs: [Text?], is_vouched: Bool = false, browser: Str = "main") -> BrowserTab {
  columns = `[["time",0],["boat_speed",1],["wind_speed",2],["wind_angle",3],["heading",4]]`
  choices = "\"layout\":\{\"columns\":{columns}},\"is_engine_off\":{is_vouched}"
  entries = List.filled_by(logs.size, at => "\{\"id\":\"{at}\",\"name\":\"Day {at}\",{choices}}")
  tab = open_blank_tab(browser: browser)
  tab.store(:local, "logs", `{"entries":[` + entries.join(",") + "]}")

  // Files can only be stored once the page has been visited.
  tab.visit("/")
  for at, log in logs {
    if log is some(text) { tab.store_file("log-{at}", text.bytes) }
  }

  tab.reload()
  wait(1s)
  tab
}

// The warnings that Targets shows, which Export has to show too.
pub fn warnings(tab: BrowserTab) -> List<Text> {
  go_to(tab, "Export")
  at_export = tab.texts(css(".omission p"))
  go_to(tab, "Targets")
  expect tab.texts(css(".omission p")) == at_export
  at_export
}

pub fn use_old_polar(tab: BrowserTab, text: Str) {
  tab.click("Old polar…")
  tab.paste("Old targets", text)
  tab.click("Use this polar")
}

// Where a path of straight lines starts and ends, or nothing if it's empty.
pub fn ends_of(tab: BrowserTab, selector: Str) -> Text {
  path = tab.attribute(css(selector), "d") else panic("a path has a d")
  points = (path.strip_prefix("M") else return "").split('L').list()
  "{points[0]} to {points[points.size - 1]}"
}

pub fn row_headings(tab: BrowserTab) -> Text { tab.texts(css(".matrix td:first-child")).join(" ") }

// All that the cells of the `first` or the `last` row say.
pub fn row_text(tab: BrowserTab, which: Str) -> Text {
  tab.texts(css(".matrix tbody tr:{which}-child .cell > *")).join(" ")
}

pub fn type_heading(tab: BrowserTab, field: Str, text: Str) {
  tab.click("Rows and columns…")
  tab.type(field, text)
  tab.click("Apply")
}

pub const certificate = """
  6 44 4.8 52 5.3 60 5.6 90 5.9 142 4.6 150 4.1
  8 40 5.6 52 6.3 60 6.6 90 7.0 146 5.6 150 5.3
  10 38 6.1 52 7.0 60 7.2 90 7.6 150 6.4
  """

pub fn open_certified(log: Text) -> BrowserTab {
  tab = open_saved([log])
  use_old_polar(tab, certificate)
  tab
}

// How many cells are measured, old and blank.
pub fn cell_counts(tab: BrowserTab) -> List<Int> {
  tab.texts(css(".cell-legend li")).filter_map(it => it.cut(' ').0.to_int())
}

// Downloads the "table", the "polar" or the "readings".
pub fn fetch(tab: BrowserTab, file: Str) -> Text {
  go_to(tab, "Export")
  tab.click("Download the {file}")
  wait(1s)
  (tab.downloads().last() else panic("a file was downloaded")).text()
}

// How many readings got each verdict, as Discard lists them.
pub fn verdicts(tab: BrowserTab) -> List<Text> {
  go_to(tab, "Discard")
  tab.texts(css(".tally b"))
}

pub fn set_damping(tab: BrowserTab, seconds: Int) {
  go_to(tab, "Discard")
  tab.type("Damping", "{seconds}")
}

// Strikes out the readings from one position to another, inclusive.
pub fn strike_out(tab: BrowserTab, first: Int, last: Int) {
  go_to(tab, "Discard")
  tab.type("First reading shown", "{first}")
  tab.type("Last reading shown", "{last}")
  tab.click("Strike out the stretch shown")
}

// The cells of each line in the file of readings that has a verdict.
fn lines_with(tab: BrowserTab, verdict: Str) -> List<List<Text>> {
  fetch(tab, "readings")
    .lines()
    .filter(it => it.contains(",{verdict},"))
    .map(line => line.split(',').list().map(it => copy it))
}

// The time of day of each reading that got a verdict.
pub fn times_of(tab: BrowserTab, verdict: Str) -> List<Text> {
  lines_with(tab, verdict).map(cells => copy cells[0][11..19])
}

pub fn kept_speeds(tab: BrowserTab) -> List<Text> { lines_with(tab, "kept").map(cells => cells[5]) }
