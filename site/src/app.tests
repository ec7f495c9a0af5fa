import test_tabs { BrowserTab, css, open_tab, wait }
import ./fixtures {
  go_to, header, leg, open_with, paste_log, set_least_readings, short_race, ten_o_clock,
}
import ./formats/polar_file { read_polar }

with test_tabs

test "the page opens on a sample's table, in which every cell has a mark" {
  tab = open_tab("/")
  marked = [".cell.measured", ".cell.old", ".cell.blank"].map(it => tab.count(css(it)))
  expect marked.all(count => count > 0) and marked.sum() == 77
  tab.type("Fewest readings", "100000")
  tab.press("enter")
  expect tab.count(css(".cell.old")) == 70 and tab.count(css(".cell.blank")) == 7
}

test "the diagram follows the wind that's picked, and has a point for each target" {
  tab = open_tab("/")
  tab.click("16 kn")
  expect tab.attribute(css(".rose"), "aria-label")
    == some("Polar diagram of the targets, with 16 knots picked out")
  expect tab.count(css(".curve circle")) == tab.count(css(".cell.measured, .cell.old"))
  expect tab.count(css(".curve circle.old")) == tab.count(css(".cell.old"))
}

test "a pasted log replaces the sample, along with its old polar" {
  tab = open_with(short_race())
  expect tab.texts(css(".cell.measured b")) == ["6.40", "5.00"]
  expect tab.is_visible("90° in 8 kn: 6.40 kn from 95 readings")
  expect tab.is_visible("150° in 8 kn: 5.00 kn from 47 readings")
  expect tab.count(css(".cell.old")) == 0 and tab.count(css(".cell.blank")) == 75
  tab.click("See the sample")
  expect tab.value("Fewest readings") == "60" and tab.count(css(".cell.old")) > 0
}

// Of the 95 readings on a beam reach, 48 are at 5.8, 20 at 6.0 and 27 at 6.4.
test "the percentile and the fewest readings decide each target" {
  tab = open_with(short_race())
  for (percentile, target) in [("50", "5.80"), ("51", "6.00"), ("71", "6.00"), ("72", "6.40")] {
    tab.type("Percentile", percentile)
    expect tab.texts(css(".cell.measured b"))[0] == target
  }

  set_least_readings(tab, 47)
  expect tab.count(css(".cell.measured")) == 2
  set_least_readings(tab, 48)
  expect tab.is_visible("150° in 8 kn: blank, too few readings")
  set_least_readings(tab, 0)
  expect tab.count(css(".cell.measured")) == 1
}

test "a day that's pasted twice counts once" {
  tab = open_with(short_race())
  paste_log(tab, short_race())
  expect tab.texts(css(".logs h3")) == ["Paste 1", "Paste 2"]
  expect tab.is_visible("Each second counts once, which leaves out 240 readings.")
  go_to(tab, "Targets")
  expect tab.is_visible("90° in 8 kn: 6.40 kn from 95 readings")
}

test "a log that says nothing of the engine counts only once it's vouched for" {
  tab = open_with(header + leg(0, 60, 8.0, 90.0, 6.0, rpm: ""))
  expect tab.count(css(".cell.measured")) == 0
  expect tab.is_visible("The engine's state isn't known around 60 readings, so they don't count.")
  tab.click("Say whether it was off")
  tab.click("The engine was off wherever Paste 1 doesn't say")
  go_to(tab, "Targets")
  expect tab.is_visible("90° in 8 kn: 6.00 kn from 46 readings")
}

test "columns with strange names can be chosen, and bad lines are listed" {
  tab = open_tab("/")
  paste_log(tab, short_race().replace("bsp", "paddle") + "garbage\n")
  expect tab.is_visible("Choose a column for: boat speed.") and tab.is_visible("No readings")
  tab.type("Boat speed", "paddle")
  expect tab.is_visible("240 readings, 12 Jun 10:00 to 10:19")
  tab.click("1 line couldn't be read")
  expect tab.texts(css(".problems li"))
    == ["Line 242: Time can't be “garbage”. Write it like 2026-06-12 10:00:00"]
}

test "text that isn't a log is refused, and stays in the field" {
  tab = open_tab("/")
  paste_log(tab, "Dear diary, it was windy.")
  expect tab.has_text(css(".toast"), "isn't a log") and tab.is_visible("The sample's logs")
  expect tab.value("Instrument readings") == "Dear diary, it was windy."
}

test "a long paste and dropped files go straight in" {
  set_time_limit(120s)
  tab = open_tab("/")
  go_to(tab, "Log")
  tab.paste("Instrument readings", header + leg(0, 2000, 8.0, 90.0, 6.0))
  tab.add_file("a.csv", "text/csv", "\u{feff}{short_race()}".bytes)
  tab.add_file("b.csv", "text/csv", short_race().replace("\n", "\r").bytes)
  tab.drop_files(css(".drop-zone"), ["a.csv", "b.csv"])
  wait(1s)
  expect tab.value("Instrument readings") == ""
  expect tab.texts(css(".logs header p")).map(it => it.cut(' ').0) == ["2,000", "240", "240"]
}

test "logs and settings outlast a reload, and a removal reaches another tab" {
  tab = open_with(short_race())
  tab.reload()
  other = open_tab("/")
  wait(1s)
  expect tab.is_visible("90° in 8 kn: 6.40 kn from 95 readings")
  expect other.is_visible("90° in 8 kn: 6.40 kn from 95 readings")
  go_to(tab, "Log")
  tab.click("Remove Paste 1")
  tab.click("Cancel")
  tab.click("Remove Paste 1")
  tab.click("Remove")
  wait(1s)
  expect other.is_visible("There are no readings to work with yet.")
}

test "a log still works when the browser can't save it" {
  tab = open_tab("/")
  tab.set_storage_full(true)
  paste_log(tab, short_race())
  expect tab.has_text(css(".toast"), "couldn't save Paste 1")
  expect tab.is_visible("240 readings, 12 Jun 10:00 to 10:19")
}

test "a cell shows the readings behind it" {
  tab = open_with(short_race())
  expect tab.texts(css(".explanation")) == ["The 75th percentile of 95 readings, from 2 spells."]
  expect tab.texts(css(".facts dd")) == [
    "5.80 kn from 48",
    "6.40 kn from 47",
    "5.80, 5.80, 6.40",
    "8.00 kn at 90.0°",
  ]

  // At 6.4 knots the log rounds the wind to 10.24 knots at 51.3°, which gives 7.99.
  expect tab.texts(css(".spells td")) == [
    "12 Jun 10:00 to 10:04", "Starboard", "47", "7.99 kn", "90.0°", "6.40 kn",
    "12 Jun 10:05 to 10:09", "Port", "48", "8.00 kn", "90.0°", "5.80 kn",
  ]

  // The tallest bar is 58 high, for port's 48 readings. Starboard's are for 20 and 27.
  expect tab.attribute(css(".bars.port rect"), "height") == some("58")
  expect tab.attribute(css(".bars.starboard rect:first-of-type"), "height") == some("24.2")
  expect tab.attribute(css(".bars.starboard rect:last-of-type"), "height") == some("32.6")
  expect tab.texts(css(".spread text"))[1..] == ["82.5°", "100°", "7 kn", "9 kn"]
  expect tab.attribute(css(".dots.port"), "d") == some("M160 55.7h0".repeat(48))
  expect tab.texts(css(".best b, .best small")) == ["150°", "4.33 kn made good"]

  tab.click("40° in 6 kn: blank, too few readings")
  expect tab.is_visible(
    "It has 0 readings, and needs 40. There's no old target, so it stays blank."
  )
  expect tab.is_visible("No kept reading falls in this cell.")
}

// The outer ring is 7 knots and 280 units out, so a knot is 40 units.
test "the diagram puts a target at its angle and speed" {
  tab = open_with(short_race())
  expect tab.attribute(css("circle.current"), "cx") == some("256")
  expect tab.attribute(css("circle.current"), "cy") == some("0")
  expect tab.attribute(css(".curve circle:not(.current)"), "cx") == some("100")
  expect tab.attribute(css(".curve circle:not(.current)"), "cy") == some("173.2")
  expect tab.attribute(css(".chosen .dashed"), "d") == some("")
}

test "a twisted vane is noticed, and one press evens out the tacks" {
  rows = List.filled_by(300, i => {
    "{ten_o_clock + 5 * i},6,15,{if i < 150 { "32,315" } else { "-24,45" }},0\n"
  })

  tab = open_with(header + rows.join(""))
  expect tab.is_visible("Check the vane")
  go_to(tab, "Calibrate")
  expect tab.is_visible("The median is 24.0° on port and 32.0° on starboard.")
  tab.click("Set the vane to −4.0°")
  expect tab.texts(css(".marker text")) == ["28.0°", "28.0°"] and tab.is_visible("Vane −4.0°")
  tab.click("Clear the corrections")
  expect tab.is_visible("Check the vane")
}

test "correcting both speeds by a quarter moves a target to the next wind" {
  tab = open_with(short_race())
  go_to(tab, "Calibrate")
  expect tab.is_visible("This check needs 100 steady upwind readings on each tack.")
  tab.type("Wind speed", "25")
  tab.type("Boat speed", "25")
  go_to(tab, "Targets")
  expect tab.is_visible("90° in 10 kn: 8.00 kn from 95 readings")
}

test "a reading's true wind is shown beside what was felt aboard" {
  tab = open_with(short_race())
  go_to(tab, "True wind")
  tab.type("Reading", "10")
  expect tab.is_visible("12 Jun 10:00:50") and tab.is_visible("Median 8.00 kn")
  expect tab.texts(css(".facts dd"))
    == ["10.00 kn, 53.1° starboard", "6.00 kn", "8.00 kn, 90.0° starboard", "0.0°"]
}

test "the timeline zooms and pans, and starts over when the logs change" {
  tab = open_with(short_race())
  go_to(tab, "True wind")
  tab.type("Reading", "0")
  tab.click("Zoom in")
  expect tab.texts(css(".navigation b")) == ["12 Jun 10:00 to 10:06"]
  tab.click("Later")
  expect tab.texts(css(".navigation b")) == ["12 Jun 10:03 to 10:09"]
  paste_log(tab, header + leg(86_400, 1, 8.0, 90.0, 6.0))
  go_to(tab, "True wind")
  expect tab.texts(css(".navigation b")) == ["12 Jun 10:00 to 13 Jun 10:00"]
}

test "dragging backward across the timeline zooms in, and a click doesn't" {
  set_time_limit(120s)
  tab = open_with(short_race())
  go_to(tab, "True wind")
  timeline = css(".timeline")
  width = tab.bounding_box(timeline).width
  tab.click(timeline)
  expect tab.is_disabled("Show all")
  tab.point_at(timeline, width * 0.74, 40.0)
  tab.pointer_down()
  tab.point_at(timeline, width * 0.51, 40.0)
  tab.pointer_up()
  expect tab.texts(css(".navigation b")) == ["12 Jun 10:10 to 10:14"]
}

// The engine's 60 readings take 3 before them and 9 after. The tack takes 3 and 9 too. The change
// of speed at 10:02:30 is only 0.4 knots.
test "every reading is accounted for, and the limits move them" {
  tab = open_with(short_race())
  go_to(tab, "Discard")
  expect tab.texts(css(".tally b"))
    == ["Kept: 142 (59%)", "Under engine: 72 (30%)", "Maneuver: 12 (5%)", "Near a gap: 14 (6%)"]
  tab.type("Swing in boat speed", "35")
  expect tab.is_visible("Unsteady: 6 (3%)") and tab.is_visible("57% kept")
  tab.type("Time to settle", "15")
  expect tab.is_visible("Under engine: 66 (28%)") and tab.is_visible("Maneuver: 6 (3%)")
  tab.type("Reading", "130")
  expect tab.texts(css(".readout b")) == ["Under engine"]
  tab.click("Use the usual limits")
  expect tab.is_visible("Kept: 142 (59%)")
}

test "a stretch that's struck out leaves the table until it's restored" {
  tab = open_with(short_race())
  go_to(tab, "Discard")
  expect tab.is_disabled("Strike out the stretch shown")
  tab.type("Last reading shown", "59")
  tab.click("Strike out the stretch shown")
  tab.click("Strike out the stretch shown")
  expect tab.count(css(".struck li")) == 1 and tab.is_visible("Struck out: 60 (25%)")
  go_to(tab, "Targets")
  expect tab.is_visible("90° in 8 kn: 5.80 kn from 48 readings")
  go_to(tab, "Discard")
  tab.click("Restore 12 Jun 10:00 to 10:04")
  expect tab.is_visible("Kept: 142 (59%)")
}

test "a cell's spell opens in the log" {
  tab = open_with(short_race())
  tab.click("12 Jun 10:05 to 10:09")
  expect tab.texts(css(".readout > *"))
    == ["Kept", "12 Jun 10:07:45", "5.80 kn of boat speed", "8.00 kn of wind, 90.0° port"]
}

test "the tacks are compared only where each has enough readings" {
  tab = open_with(short_race())
  go_to(tab, "Tacks")
  expect tab.texts(css(".lead.starboard > *")) == ["S +0.60", "5.80 · 6.40"]
  expect tab.is_visible("150° in 8 kn: too few readings to compare") and tab.is_visible("– · 5.00")
  expect tab.texts(css(".leads dd:not(.note)")) == ["Unknown", "Starboard +0.60 kn", "Unknown"]
  expect tab.attribute(css(".side.port circle"), "cx") == some("-232")
  expect tab.attribute(css(".side.starboard circle.current"), "cx") == some("256")
  set_least_readings(tab, 48)
  expect tab.count(css(".lead.starboard")) == 0 and tab.is_visible("Too few to compare")
}

test "once its vane is straight, the sample shows its slow port tack upwind" {
  tab = open_tab("/")
  go_to(tab, "Calibrate")
  tab.type("Wind vane", "-30")
  go_to(tab, "Tacks")
  expect tab.texts(css(".leads dd"))[0].starts_with("Starboard +")
}

fn use_old_polar(tab: BrowserTab, text: Str) {
  tab.click("Old polar…")
  tab.paste("Old targets", text)
  tab.click("Use this polar")
}

test "thin cells keep an old polar's targets, and a measured one doesn't" {
  tab = open_with(short_race())
  use_old_polar(tab, "TWA;8;12\n90;6.9;8.3\n150;5.1;\n")
  set_least_readings(tab, 48)
  expect tab.texts(css(".cell > *")) == ["6.40", "95", "8.30", "old", "5.10", "old", "–", "blank"]
  expect tab.texts(css(".cell-legend li"))
    == ["1 measured, with their readings", "2 old", "1 blank"]
  expect tab.is_visible("−0.50 kn")
  tab.click("150° in 8 kn: old target of 5.10 kn, too few readings")
  expect tab.is_visible("It has 47 readings, and needs 48, so it keeps the old target.")
  tab.click("Old polar…")
  tab.click("Use none")
  expect tab.count(css(".cell.blank")) == 3
}

test "an old polar with a mistake changes nothing" {
  tab = open_with(short_race())
  use_old_polar(tab, "TWA;8;12\n90;6.9;fast")
  expect tab.is_visible("Line 2: “fast” isn't a boat speed.")
  tab.click("Cancel")
  expect tab.count(css(".cell.blank")) == 75
}

test "the rows and columns can be changed, but not to nonsense" {
  tab = open_with(short_race())
  tab.click("Rows and columns…")
  tab.type("True wind angles", "90, 190")
  expect tab.is_disabled("Apply")
  tab.type("True wind angles", "100, 60")
  tab.type("True wind speeds", "7.5 12")
  tab.click("Apply")
  expect tab.is_visible("100° in 7.5 kn: 6.40 kn from 95 readings") and tab.count(css(".cell")) == 4
  go_to(tab, "Discard")
  expect tab.is_visible("Off the table: 47 (20%)")
}

// Downloads a file from a table that has one measured cell, two old ones and a blank.
fn download(button: Str) -> List<Text> {
  tab = open_with(short_race())
  use_old_polar(tab, "TWA;8;12\n90;6.9;8.3\n150;5.1;\n")
  set_least_readings(tab, 48)
  go_to(tab, "Export")
  tab.click(button)
  wait(1s)
  tab.downloads()[0].text().lines().map(it => copy it)
}

test "the exported table has each cell's mark and evidence" {
  lines = download("Download the table")
  expect lines[0].contains(
    "wind_kn,angle_deg,target_kn,source,readings,spells,port_readings,port_kn,"
  )
  expect lines[1..] == [
    "8.00,90.0,6.40,measured,95,2,48,5.80,47,,5.80,5.80,6.40,8.00,90.0,2026-06-12T10:00:50Z,2026-06-12T10:09:40Z,6.90,75,48",
    "12.00,90.0,8.30,old,0,0,0,,0,,,,,,,,,8.30,75,48",
    "8.00,150.0,5.10,old,47,1,0,,47,,5.00,5.00,5.00,8.00,150.0,2026-06-12T10:15:45Z,2026-06-12T10:19:35Z,5.10,75,48",
    "12.00,150.0,,blank,0,0,0,,0,,,,,,,,,,75,48",
  ]
}

test "the polar for routing marks its old and blank cells, and can be read back" {
  lines = download("Download the polar")
  expect lines == [
    "! The 75th percentile of boat speed, where a cell has 48 readings or more",
    "! Corrections: vane 0 deg, wind speed 0%, boat speed 0%",
    "! Maneuvers: turns over 20 deg, with 45 s to settle",
    "! Swings: wind 3.00 kn and 20 deg, boat 0.80 kn",
    "! 8 kn, too few readings, old at 150",
    "8\t90\t6.40\t150\t5.10",
    "! 12 kn, too few readings, old at 90",
    "! 12 kn, too few readings, blank at 150",
    "12\t90\t8.30",
  ]
  expect read_polar(lines.join("\n")).map(it => it.speed) == [640, 510, 830]
}

test "the exported readings name a cell only for those that were kept" {
  lines = download("Download the readings")
  expect lines.size == 241 and lines.count(it => it.contains(",kept,8,90,")) == 95
  expect lines[81] == "2026-06-12T10:06:40Z,kept,8,90,port,5.80,8.00,90"
  expect lines[141].starts_with("2026-06-12T10:11:40Z,engine,,,port,7.50,")
}

test "raw NMEA makes targets too" {
  seconds = List.filled_by(200, i => {
    """
      $GPZDA,10{(i / 60).zero_pad(2)}{(i % 60).zero_pad(2)},12,06,2026,,
      $IIVHW,,T,,M,6.00,N,,K
      $IIMWV,306.9,R,10.0,N,A
      $IIHDG,90.0,,,,
      $ERRPM,E,1,0,,A
      """
  })

  tab = open_with(seconds.join("\n"))
  expect tab.is_visible("90° in 8 kn: 6.00 kn from 137 readings")
  go_to(tab, "Log")
  expect tab.texts(css(".logs li")) == ["Paste 1 199 readings, 12 Jun 10:00 to 10:03"]
}

test "with a long log, a slider waits for a pause, and its change outlasts its stage" {
  set_time_limit(120s)
  tab = open_tab("/")
  go_to(tab, "Log")
  tab.paste("Instrument readings", header + leg(0, 50_001, 8.0, 90.0, 6.0))
  wait(1s)
  go_to(tab, "Calibrate")
  tab.type("Wind vane", "10")
  expect tab.is_visible("+1.0°") and tab.is_visible("Vane 0.0°")
  go_to(tab, "Log")
  wait(1s)
  expect tab.is_visible("Vane +1.0°")
}

test "a log that's all motoring says why its table is empty, and every stage still draws" {
  tab = open_with(header + leg(0, 60, 8.0, 90.0, 6.0, rpm: "1800"))
  expect tab.is_visible("No reading was kept. The commonest reason is “Under engine”.")
  for stage in Stage.all {
    go_to(tab, stage.title)
    expect tab.count(css("main h2")) > 0
  }
}

test "with no logs, every stage leads back to the log" {
  tab = open_tab("/")
  tab.click("Use my own log")
  for stage in Stage.all.filter(it => it != :log) {
    go_to(tab, stage.title)
    tab.click("Add a log")
    expect tab.is_visible("There are none yet. Add as many days as you like, in any order.")
  }
}

test "no run of clicks makes the page panic" {
  set_time_limit(5m)
  tab = open_with(short_race())
  tab.run_random_steps(150)
  expect tab.is_visible("Sailing Log to Targets")
}

test "every stage fits a phone" {
  set_time_limit(120s)
  tab = open_tab("/")
  tab.resize(390, 800)
  for stage in Stage.all {
    go_to(tab, stage.title)
    expect not tab.overflows_horizontally(css("html"))
  }
}
