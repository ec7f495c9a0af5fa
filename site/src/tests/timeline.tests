import test_tabs { css }
import ./fixtures { ends_of, go_to, header, leg, open_with, paste_log, short_race, verdicts }

with test_tabs

test "a reading's true wind is shown beside what was felt aboard" {
  tab = open_with(short_race())
  go_to(tab, "True wind")
  expect tab.texts(css(".lane.apparent_speed small")) == ["11 kn", "4 kn"]
  tab.type("Reading", "10")
  expect tab.is_visible("12 Jun 10:00:50") and tab.is_visible("Median 8.00 kn")
  expect tab.texts(css(".facts dd"))
    == ["10.00 kn, 53.1° starboard", "6.00 kn", "8.00 kn, 90.0° starboard", "0.0°"]
}

test "the timeline zooms and pans, and starts over when the logs change" {
  tab = open_with(short_race())
  go_to(tab, "True wind")
  tab.type("Reading", "0")
  tab.click("Zoom in")
  expect tab.texts(css(".navigation b")) == ["12 Jun 10:00 to 10:06"]
  tab.click("Later")
  expect tab.texts(css(".navigation b")) == ["12 Jun 10:03 to 10:09"]
  tab.click("Zoom out")
  expect tab.is_disabled("Show all")
  tab.click("Zoom in")
  paste_log(tab, header + leg(86_400, 1, 8.0, 90.0, 6.0))
  go_to(tab, "True wind")
  expect tab.texts(css(".navigation b")) == ["12 Jun 10:00 to 13 Jun 10:00"]
}

test "dragging backward across the timeline zooms in, and a click doesn't" {
  set_time_limit(120s)
  tab = open_with(short_race())
  go_to(tab, "True wind")
  timeline = css(".timeline")
  width = tab.bounding_box(timeline).width
  tab.click(timeline)
  expect tab.is_disabled("Show all")
  tab.point_at(timeline, width * 0.74, 40.0)
  tab.pointer_down()
  tab.point_at(timeline, width * 0.51, 40.0)
  tab.pointer_up()
  expect tab.texts(css(".navigation b")) == ["12 Jun 10:10 to 10:14"]
}

// The engine's 60 readings take 3 before them and 9 after. The tack takes 3 and 9 too. The change
// of speed at 10:02:30 is only 0.4 knots.
test "every reading is accounted for, and the limits move them" {
  tab = open_with(short_race())
  expect verdicts(tab)
    == ["Kept: 142 (59%)", "Under engine: 72 (30%)", "Maneuver: 12 (5%)", "Near a gap: 14 (6%)"]
  tab.type("Swing in boat speed", "35")
  expect tab.is_visible("Unsteady: 6 (3%)") and tab.is_visible("57% kept")
  tab.type("Time to settle", "15")
  expect tab.is_visible("Under engine: 66 (28%)") and tab.is_visible("Maneuver: 6 (3%)")
  tab.type("Reading", "130")
  expect tab.texts(css(".readout b")) == ["Under engine"]
  tab.click("Use the usual limits")
  expect tab.is_visible("Kept: 142 (59%)")
}

test "a stretch that's struck out leaves the table until it's restored" {
  tab = open_with(short_race())
  go_to(tab, "Discard")
  expect tab.is_disabled("Strike out the stretch shown")
  tab.type("Last reading shown", "59")
  tab.click("Strike out the stretch shown")
  tab.click("Strike out the stretch shown")
  expect tab.count(css(".struck li")) == 1 and tab.is_visible("Struck out: 60 (25%)")
  go_to(tab, "Targets")
  expect tab.is_visible("90° in 8 kn: 5.80 kn from 48 readings")
  go_to(tab, "Discard")
  tab.click("Restore 12 Jun 10:00 to 10:04")
  expect tab.is_visible("Kept: 142 (59%)")
}

test "a cell's spell opens in the log" {
  tab = open_with(short_race())
  tab.click("12 Jun 10:05 to 10:09")
  expect tab.texts(css(".readout > *"))
    == ["Kept", "12 Jun 10:07:45", "5.80 kn of boat speed", "8.00 kn of wind, 90.0° port"]
}

// Each of the 240 readings is 4.17 units wide.
test "the timeline draws each quantity in its own lane, under the verdicts" {
  tab = open_with(short_race())
  go_to(tab, "Discard")
  expect tab.texts(css(".lane.boat_speed small")) == ["8 kn", "5 kn"]
  expect ends_of(tab, ".lane.boat_speed .trace") == "2.09 66.7 to 997.92 100"
  expect tab.texts(css(".lane.true_speed small")) == ["9 kn", "7 kn"]
  expect tab.texts(css(".times span"))[2] == "12 Jun 10:09"
  engine = tab.attribute(css(".bands .verdict-engine"), "d") else ""
  expect engine.starts_with("M487.5 0") and engine.contains("H787.5V100H783.33z")
}

test "Escape calls off a drag" {
  set_time_limit(120s)
  tab = open_with(short_race())
  go_to(tab, "Discard")
  tab.point_at(css(".timeline"), 50.0, 40.0)
  tab.pointer_down()
  tab.point_at(css(".timeline"), 200.0, 40.0)
  expect tab.count(css(".brush")) == 1
  tab.press("escape")
  tab.pointer_up()
  expect tab.is_disabled("Show all") and tab.count(css(".brush")) == 0
}

test "the limits on the wind and on turning each catch their own kind of change" {
  gust = leg(0, 60, 8.0, 90.0, 6.0) + leg(300, 60, 10.0, 90.0, 6.0)
  tab = open_with(header + gust + leg(600, 60, 10.0, 102.0, 6.0))
  expect verdicts(tab) == ["Kept: 166 (92%)", "Near a gap: 14 (8%)"]
  tab.type("Swing in wind speed", "150")
  expect tab.is_visible("Unsteady: 6 (3%)")
  tab.type("Swing in wind angle", "100")
  expect tab.is_visible("Unsteady: 12 (7%)")
  tab.type("Widest turn", "10")
  expect tab.is_visible("Maneuver: 12 (7%)") and tab.is_visible("Unsteady: 6 (3%)")
}

test "the stretch that's shown outlasts a change of unit" {
  tab = open_with(short_race())
  go_to(tab, "Discard")
  tab.type("Last reading shown", "19")
  go_to(tab, "Log")
  tab.click("Columns and units")
  tab.type("Wind speed is in", "mph")
  go_to(tab, "Discard")
  expect tab.value("Last reading shown") == "19"
}
