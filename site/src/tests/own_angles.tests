// The rows Beat and Run, and typing their angles.
import test_tabs { css, wait }
import ./fixtures {
  go_to, header, log_of, open_saved, row_headings, row_text, the_beat, type_heading, use_old_polar,
}

with test_tabs

test "a beat that's typed takes its readings, is saved, and can be cleared" {
  tab = open_saved([the_beat()])
  before = tab.texts(css(".matrix td"))
  expect row_headings(tab) == "40° 45° 52° 60° 75° 90° 110° 120° 135° 150° 165°"
  expect tab.is_visible("40° in 8 kn: 6.00 kn from 238 readings")
  type_heading(tab, "Beat angle in 8 kn", "43")
  for _ in 0..2 {
    expect row_headings(tab) == "Beat 40° 45° 52° 60° 75° 90° 110° 120° 135° 150° 165°"
    expect tab.count(css(".cell")) == 78 and tab.is_visible("1 of 78 measured")
    expect row_text(tab, "first") == "43° 6.00 238 VMG 4.39"
    expect tab.is_visible("Beat at 43° in 8 kn: 6.00 kn from 238 readings, 4.39 kn made good")
    tab.reload()
    wait(1s)
  }

  type_heading(tab, "Beat angle in 8 kn", "")
  expect tab.texts(css(".matrix td")) == before
}

test "an angle outside its course's range is refused" {
  tab = open_saved([the_beat()])
  tab.click("Rows and columns…")
  for (field, refused, allowed) in [
    ("Beat angle in 8 kn", "55.1", "55"), ("Run angle in 8 kn", "129.9", "130"),
  ] {
    tab.type(field, refused)
    expect tab.is_disabled("Apply") and tab.attribute(field, "aria-invalid") == some("true")
    tab.type(field, allowed)
    expect not tab.is_disabled("Apply")
  }
}

test "angles stay with their wind, and go when it does" {
  tab = open_saved([the_beat()])
  tab.click("Rows and columns…")
  tab.type("True wind speeds", "8 9 12")
  tab.type("Beat angle in 8 kn", "43")
  tab.type("Run angle in 9 kn", "147.5")
  tab.click("Apply")
  type_heading(tab, "True wind speeds", "9 12")
  type_heading(tab, "True wind speeds", "6 8 9 12")
  expect tab.texts(css(".cell .angle")) == ["147.5°"] and row_headings(tab).starts_with("40°")
  expect tab.is_visible("Run at 147.5° in 9 kn: blank, too few readings")
}

// The outer ring is 6 knots and 280 units out.
test "a beat has its evidence, its point in the chart and its place under Tacks" {
  tab = open_saved([the_beat(), log_of(_ => "5.8,13,-24.3,90,0", from: 3600)])
  type_heading(tab, "Beat angle in 8 kn", "42")
  expect tab.texts(css(".evidence header > *")) == ["42° in 8 kn", "Beat, 4.46 kn made good"]
  expect tab.texts(css(".spread text"))[1..] == ["41°", "43.5°", "7 kn", "9 kn"]
  expect tab.attribute(css("circle.current"), "cx") == some("187.4")
  go_to(tab, "Tacks")
  expect row_text(tab, "first") == "42° S +0.20 5.80 · 6.00"
  expect tab.attribute(css(".side.port circle.current"), "cx") == some("-181.1")
}

test "a beat at a row's angle is one cell, which both rows show" {
  tab = open_saved([the_beat(), log_of(_ => "5.8,13,-24.3,90,0", from: 3600)])
  type_heading(tab, "Beat angle in 8 kn", "40")
  expect tab.texts(css(".cell.measured > *")).join(" ") == "40° 6.00 476 VMG 4.60 6.00 476"
  expect tab.is_visible("1 of 77 measured") and tab.count(css(".curve circle")) == 1
  go_to(tab, "Tacks")
  expect tab.texts(css(".leads dd"))[..2] == ["Starboard +0.20 kn", "The mean of 1 cell"]
}

test "picking a wind stays in the same row, or takes the nearest angle if it has no cell there" {
  tab = open_saved([the_beat()])
  type_heading(tab, "Beat angle in 6 kn", "45")
  type_heading(tab, "Beat angle in 8 kn", "50")
  tab.click("45° in 6 kn: blank, too few readings")
  tab.click(css(".wind-picker button", text: "8 kn"))
  expect tab.texts(css(".evidence h2")) == ["45° in 8 kn"]
  tab.click("Beat at 45° in 6 kn: blank, too few readings")
  tab.click(css(".wind-picker button", text: "8 kn"))
  expect tab.texts(css(".evidence h2")) == ["50° in 8 kn"]
  tab.click(css(".wind-picker button", text: "10 kn"))
  expect tab.texts(css(".evidence h2")) == ["52° in 10 kn"]
}

test "a run between two rows leaves the old polar's curve whole" {
  tab = open_saved([the_beat()])
  use_old_polar(tab, "TWA;8;12\n45;5;6\n150;6;7\n")
  before = tab.attribute(css(".old-curve"), "d")
  type_heading(tab, "Run angle in 8 kn", "140")
  expect tab.attribute(css(".old-curve"), "d") == before and before != some("")
}
