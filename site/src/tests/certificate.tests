// Beat and run angles that come from an old polar.
import test_tabs { css }
import ./fixtures {
  cell_counts, go_to, log_of, open_certified, row_headings, row_text, the_beat, type_heading,
  use_old_polar, warnings,
}

with test_tabs

const as_a_grid = """
  TWA 6   8   10
  38  0   0   6.1
  40  0   5.6 0
  44  4.8 0   0
  52  5.3 6.3 7.0
  60  5.6 6.6 7.2
  90  5.9 7.0 7.6
  142 4.6 0   0
  146 0   5.6 0
  150 4.1 5.3 6.4
  """

test "a certificate gives each wind its own beat and run" {
  tab = open_certified(the_beat())
  expect row_headings(tab) == "Beat 52° 60° 90° 150° Run"
  expect row_text(tab, "first")
    == "44° 4.80 old VMG 3.45 40° 6.00 238 VMG 4.60 38° 6.10 old VMG 4.81"
  expect row_text(tab, "last") == "142° 4.60 old VMG 3.62 146° 5.60 old VMG 4.64"
  expect tab.count(css(".matrix tr:last-child td:last-child .cell")) == 0
  expect cell_counts(tab) == [1, 16, 0] and warnings(tab).is_empty()
}

test "as a grid it gives the same table, and a beat that makes less good is warned of" {
  tab = open_certified(the_beat())
  table = tab.texts(css(".matrix td"))
  use_old_polar(tab, as_a_grid)
  expect tab.texts(css(".matrix td")) == table and warnings(tab).is_empty()
  use_old_polar(tab, as_a_grid + "\n36 0 5.0 0")
  expect tab.texts(css(".matrix td")) == table
  expect warnings(tab).map(it => it.cut(',').0) == ["1 old target has no cell"]
}

test "a beat reaches halfway to the next row, and 10° the other way" {
  (wind_speed, wind_angle, cell) = each(
    ("12.8", "26.3", "52° in 8 kn: 6.00 kn from 238 readings"),
    ("13.1", "26.7", "Beat at 40° in 8 kn: 6.00 kn from 238 readings, 4.60 kn made good"),
    ("13.53", "17.2", "Beat at 40° in 8 kn: 6.00 kn from 238 readings, 4.60 kn made good"),
  )
  expect open_certified(log_of(_ => "6,{wind_speed},{wind_angle},90,0")).is_visible(cell)
}

test "a reading that's 10.1° beyond the beat is off the table" {
  tab = open_certified(log_of(_ => "6,13.5,17.1,90,0"))
  go_to(tab, "Discard")
  expect tab.is_visible("Off the table: 238 (79%)")
}

test "a new old polar replaces every beat and run, and having none leaves them" {
  tab = open_certified(the_beat())
  type_heading(tab, "Run angle in 10 kn", "155")
  tab.click("Old polar…")
  tab.click("Use none")
  expect tab.texts(css(".cell .angle")).join(" ") == "44° 40° 38° 142° 146° 155°"
  use_old_polar(tab, "TWA;6;8;10\n41;;;6\n52;5;6;7\n90;6;7;8")
  expect row_headings(tab) == "Beat 52° 90°" and tab.texts(css(".cell .angle")) == ["41°"]
}

test "the best upwind and downwind may be old targets, and say so" {
  tab = open_certified(the_beat())
  expect tab.texts(css(".best dd > *"))
    == ["40°", "4.60 kn made good", "146°", "4.64 kn made good", "Old target"]
  tab.click(css(".wind-picker button", text: "10 kn"))
  expect tab.texts(css(".best dt, .best dd > *")) == [
    "Best upwind", "38°", "4.81 kn made good", "Old target",
    "Best downwind", "150°", "5.54 kn made good", "Old target",
  ]
}
