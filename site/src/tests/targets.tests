import test_tabs { css, open_tab, wait }
import ./fixtures {
  ends_of, go_to, header, leg, log_of, open_saved, open_with, set_least_readings, short_race,
  strike_out, use_old_polar, usual_row,
}

with test_tabs

test "the diagram follows the wind that's picked, and has a point for each target" {
  tab = open_tab("/")
  tab.click("16 kn")
  expect tab.attribute(css(".rose"), "aria-label")
    == some("Polar diagram of the targets, with 16 knots picked out")
  expect tab.count(css(".curve circle")) == tab.count(css(".cell.measured, .cell.old"))
  expect tab.count(css(".curve circle.old")) == tab.count(css(".cell.old"))
}

// Of the 95 readings on a beam reach, 48 are at 5.8, 20 at 6.0 and 27 at 6.4.
test "the percentile and the fewest readings decide each target" {
  tab = open_with(short_race())
  for (percentile, target) in [("50", "5.80"), ("51", "6.00"), ("71", "6.00"), ("72", "6.40")] {
    tab.type("Percentile", percentile)
    expect tab.texts(css(".cell.measured b"))[0] == target
  }

  set_least_readings(tab, 47)
  expect tab.count(css(".cell.measured")) == 2
  set_least_readings(tab, 48)
  expect tab.is_visible("150° in 8 kn: blank, too few readings")
  set_least_readings(tab, 0)
  expect tab.count(css(".cell.measured")) == 1
}

test "a cell shows the readings behind it" {
  tab = open_with(short_race())
  expect tab.texts(css(".explanation")) == ["The 75th percentile of 95 readings, from 2 spells."]
  expect tab.texts(css(".facts dd")) == [
    "5.80 kn from 48",
    "6.40 kn from 47",
    "5.80, 5.80, 6.40",
    "8.00 kn at 90.0°",
  ]

  // At 6.4 knots the log rounds the wind to 10.24 knots at 51.3°, which gives 7.99.
  expect tab.texts(css(".spells td")) == [
    "12 Jun 10:00 to 10:04", "Starboard", "47", "7.99 kn", "90.0°", "6.40 kn",
    "12 Jun 10:05 to 10:09", "Port", "48", "8.00 kn", "90.0°", "5.80 kn",
  ]

  // The tallest bar is 58 high, for port's 48 readings. Starboard's are for 20 and 27.
  expect tab.attribute(css(".bars.port rect"), "height") == some("58")
  expect tab.attribute(css(".bars.starboard rect:first-of-type"), "height") == some("24.2")
  expect tab.attribute(css(".bars.starboard rect:last-of-type"), "height") == some("32.6")
  expect tab.texts(css(".spread text"))[1..] == ["82.5°", "100°", "7 kn", "9 kn"]
  expect tab.attribute(css(".dots.port"), "d") == some("M160 55.7h0".repeat(48))
  expect tab.texts(css(".best b, .best small")) == ["150°", "4.33 kn made good"]

  tab.click("40° in 6 kn: blank, too few readings")
  expect tab.is_visible(
    "It has 0 readings, and needs 40. There's no old target, so it stays blank."
  )
  expect tab.is_visible("No kept reading falls in this cell.")
}

// The outer ring is 7 knots and 280 units out, so a knot is 40 units.
test "the diagram puts a target at its angle and speed" {
  tab = open_with(short_race())
  expect tab.attribute(css("circle.current"), "cx") == some("256")
  expect tab.attribute(css("circle.current"), "cy") == some("0")
  expect tab.attribute(css(".curve circle:not(.current)"), "cx") == some("100")
  expect tab.attribute(css(".curve circle:not(.current)"), "cy") == some("173.2")
  expect tab.attribute(css(".chosen .dashed"), "d") == some("")
}

test "thin cells keep an old polar's targets, and a measured one doesn't" {
  tab = open_with(short_race())
  use_old_polar(tab, "TWA;8;12\n90;6.9;8.3\n150;5.1;\n")
  set_least_readings(tab, 48)
  expect tab.texts(css(".cell > *")) == ["6.40", "95", "8.30", "old", "5.10", "old", "–", "blank"]
  expect tab.texts(css(".cell-legend li"))
    == ["1 measured, with their readings", "2 old", "1 blank"]
  expect tab.is_visible("−0.50 kn")
  tab.click("150° in 8 kn: old target of 5.10 kn, too few readings")
  expect tab.is_visible("It has 47 readings, and needs 48, so it keeps the old target.")
  tab.click("Old polar…")
  tab.click("Use none")
  expect tab.count(css(".cell.blank")) == 3
}

test "an old polar with a mistake changes nothing" {
  tab = open_with(short_race())
  use_old_polar(tab, "TWA;8;12\n90;6.9;fast")
  expect tab.is_visible("Line 2: “fast” isn't a boat speed.")
  tab.click("Cancel")
  expect tab.count(css(".cell.blank")) == 75
}

test "the rows and columns can be changed, but not to nonsense" {
  tab = open_with(short_race())
  tab.click("Rows and columns…")
  tab.type("True wind angles", "90, 190")
  expect tab.is_disabled("Apply")
  tab.type("True wind angles", "100, 60")
  tab.type("True wind speeds", "7.5 12")
  tab.click("Apply")
  expect tab.is_visible("100° in 7.5 kn: 6.40 kn from 95 readings") and tab.count(css(".cell")) == 4
  go_to(tab, "Discard")
  expect tab.is_visible("Off the table: 47 (20%)")
}

// The outer ring is 10 knots, so a knot is 28 units. At 150°, x is half the distance.
test "a curve is solid between measured cells, dashed to an old one, and the old polar has its own" {
  tab = open_with(short_race())
  use_old_polar(tab, "TWA;8;12\n90;7;10\n150;6;\n")
  expect ends_of(tab, ".chosen .solid") == "179.2 0 to 70 121.2"
  expect ends_of(tab, ".old-curve") == "196 0 to 84 145.5"
  expect ends_of(tab, ".chosen .dashed") == ""
  set_least_readings(tab, 48)
  expect ends_of(tab, ".chosen .dashed") == "179.2 0 to 84 145.5"
  expect ends_of(tab, ".chosen .solid") == ""

  // The histogram runs from 5.75 to 7.10 knots, across 360 units.
  expect tab.attribute(css(".marker.target path"), "d") == some("M173.3 18V150")
  expect tab.attribute(css(".marker.old path"), "d") == some("M333.3 26V158")
}

test "the cloud has a dot for each kept reading in the chosen wind" {
  tab = open_with(short_race())
  dots = tab.attribute(css(".cloud"), "d") else ""
  expect dots.bytes.count(it => it == 'M') == 142 and dots.ends_with("M100 173.2h0")
  tab.click("10 kn")
  expect tab.attribute(css(".cloud"), "d") == some("")
}

test "an old polar can be opened from a file" {
  tab = open_with(short_race())
  tab.click("Old polar…")
  tab.add_file("boat.pol", "text/plain", "TWA\\TWS\t8\t12\n90\t7\t10\n150\t6\t8\n".bytes)
  tab.type(css("dialog input[type=file]"), "boat.pol")
  wait(1s)
  tab.click("Use this polar")
  expect tab.texts(css(".cell.old b")) == ["10.00", "8.00"]
}

test "a break on one tack starts a new spell, and the best angle makes the most good" {
  morning = leg(0, 60, 8.0, 150.0, 5.0) + leg(300, 60, 8.0, 135.0, 6.5)
  tab = open_with(header + morning + leg(3600, 60, 8.0, 150.0, 5.0))
  expect tab.count(css(".spells tbody tr")) == 2
  expect tab.texts(css(".best b, .best small")) == ["135°", "4.60 kn made good"]
}

test "a spell goes on after a break of a minute, and no longer" {
  (last, evidence) = each((158, "179 readings, from 1 spell"), (159, "178 readings, from 2 spells"))
  tab = open_saved([log_of(_ => usual_row)])
  strike_out(tab, 100, last)
  go_to(tab, "Targets")
  expect tab.texts(css(".explanation")) == ["The 75th percentile of {evidence}."]
}
