// Logs from days with waves. Each is five minutes at a row a second, unless a test says otherwise.
import test_tabs { BrowserTab, css, wait }
import ./fixtures {
  fetch, go_to, log_of, open_saved, paste_log, set_damping, set_least_readings, strike_out,
  use_old_polar, usual_row, verdicts,
}

with test_tabs

// The boat speed, apparent wind speed and apparent wind angle take two values by turns.
fn open_by_turns(first: Str, second: Str) -> BrowserTab {
  open_saved([log_of(row => "{if row % 2 == 0 { first } else { second }},90,0")])
}

fn lumpy(row: Int) -> Text { "{if row % 2 == 0 { "5.5" } else { "6.5" }},10,53.1,90,0" }

fn shows_target(tab: BrowserTab, label: Str) -> Bool {
  go_to(tab, "Targets")
  tab.is_visible(label)
}

// How many kept readings have each cell, tack, boat speed and true wind, in their file.
fn kept_lines(tab: BrowserTab) -> List<Text> {
  var counts = Map<Text, Int>()
  for line in fetch(tab, "readings").lines() {
    if line.cut_text(",kept,").1 is some(rest) { counts.get_or_insert(rest, 0) += 1 }
  }

  counts.map((rest, count) => "{count} of {rest}")
}

const none_kept: List<Text> = ["Kept: 0 (0%)", "Near a gap: 62 (21%)", "Unsteady: 238 (79%)"]
const all_kept: List<Text> = ["Kept: 238 (79%)", "Near a gap: 62 (21%)"]

test "a shaken paddlewheel is unsteady until it's damped" {
  tab = open_saved([log_of(lumpy)])
  expect verdicts(tab) == none_kept
  set_damping(tab, 1)
  expect verdicts(tab) == all_kept
  expect kept_lines(tab)
    == ["119 of 8,90,starboard,6.17,8.01,91.1", "119 of 8,90,starboard,5.83,8.01,88.8"]
  expect shows_target(tab, "90° in 8 kn: 6.17 kn from 238 readings")
  set_damping(tab, 5)
  expect verdicts(tab) == all_kept and shows_target(tab, "90° in 8 kn: 6.05 kn from 238 readings")
  set_damping(tab, 30)
  expect verdicts(tab) == all_kept and shows_target(tab, "90° in 8 kn: 6.01 kn from 238 readings")
}

test "Discard shows damped values, and True wind undamped ones" {
  tab = open_saved([log_of(lumpy)])
  go_to(tab, "True wind")
  tab.type("Reading", "0")
  before = tab.texts(css("main"))
  expect verdicts(tab) == none_kept
  undamped = tab.attribute(css(".lane.boat_speed .trace"), "d") else ""
  expect undamped.starts_with("M1.67 75L1.67 75L5 25L5 25")

  set_damping(tab, 1)
  expect verdicts(tab) == all_kept and tab.is_visible("6.00 kn of boat speed")
  damped = tab.attribute(css(".lane.boat_speed .trace"), "d") else ""
  expect damped.starts_with("M1.67 50L1.67 50L5 58.5L5 58.5")

  go_to(tab, "True wind")
  expect tab.texts(css(".facts dd"))[1] == "5.50 kn" and tab.texts(css("main")) == before
}

test "a mean at the start of a log is of fewer, and its half goes up" {
  tab = open_by_turns("6.00,10,53.1", "6.01,10,53.1")
  set_damping(tab, 1)
  expect verdicts(tab) == all_kept
  expect fetch(tab, "readings").lines()[1].starts_with("2026-06-12T10:00:00Z,gap,,,starboard,6.01,")
}

test "a swinging angle is damped on its own tack" {
  tab = open_by_turns("6,11.4,-42.7", "6,8.3,-67.5")
  expect verdicts(tab) == none_kept
  set_damping(tab, 1)
  expect verdicts(tab) == all_kept
  expect kept_lines(tab) == ["119 of 8,90,port,6.00,8.14,97.8", "119 of 8,90,port,6.00,8.12,85.3"]
}

test "the damped wind chooses the cell, and is only drawn in Discard" {
  tab = open_by_turns("6,8.49,45", "6,11.66,59")
  expect verdicts(tab) == none_kept
  set_damping(tab, 1)
  expect verdicts(tab) == all_kept
  expect kept_lines(tab)
    == ["119 of 8,90,starboard,6.00,8.66,90", "119 of 8,90,starboard,6.00,7.33,90"]
  go_to(tab, "Discard")
  expect tab.texts(css(".lane.true_speed small")) == ["9 kn", "7 kn"]
  go_to(tab, "True wind")
  expect tab.texts(css(".lane.true_speed small")) == ["10 kn", "6 kn"]
}

test "the damping is in seconds, and not in rows" {
  tab = open_saved([log_of(lumpy, seconds_apart: 5)])
  set_damping(tab, 4)
  expect verdicts(tab) == ["Kept: 0 (0%)", "Near a gap: 14 (5%)", "Unsteady: 286 (95%)"]
  for seconds in [5, 9] {
    set_damping(tab, seconds)
    expect verdicts(tab) == ["Kept: 286 (95%)", "Near a gap: 14 (5%)"]
    expect shows_target(tab, "90° in 8 kn: 6.17 kn from 286 readings")
  }
}

test "only a measured cell's evidence gives the damping, and only if there's some" {
  tab = open_by_turns("6,10,53.1", "6,10,53.1")
  undamped = tab.texts(css(".facts > *"))
  expect tab.is_visible("Measured") and not tab.has_text(css(".evidence"), "Damping")
  set_damping(tab, 5)
  go_to(tab, "Targets")
  expect tab.texts(css(".facts > *")) == undamped + ["Damping", "5 s either side"]
  set_least_readings(tab, 239)
  expect tab.is_visible("Blank") and not tab.has_text(css(".evidence"), "Damping")
}

test "the damping is saved and is named in the polar, which doesn't bring it back" {
  tab = open_saved([log_of(lumpy, rows: 160, from: 140)])
  paste_log(tab, log_of(lumpy, rows: 160))
  set_damping(tab, 5)
  expect verdicts(tab) == all_kept and shows_target(tab, "90° in 8 kn: 6.05 kn from 238 readings")
  tab.reload()
  wait(1s)
  expect shows_target(tab, "90° in 8 kn: 6.05 kn from 238 readings")
  polar = fetch(tab, "polar")
  expect polar.lines()[3..6] == [
    "! Swings: wind 3.00 kn and 20 deg, boat 0.80 kn",
    "! Damping: 5 s either side",
    "! 6 kn, too few readings, blank at 40 45 52 60 75 90 110 120 135 150 165",
  ]

  go_to(tab, "Discard")
  tab.click("Use the usual limits")
  expect tab.value("Damping") == "0" and tab.is_visible("Kept: 0 (0%)")
  go_to(tab, "Targets")
  use_old_polar(tab, polar)
  expect tab.is_visible("90° in 8 kn: old target of 6.05 kn, too few readings")
  go_to(tab, "Discard")
  expect tab.value("Damping") == "0"
}

test "the angles that were sailed are the damped ones" {
  tab = open_by_turns("6,13.5,17.8", "6,12.56,30.6")
  tab.click("Use the angles I sailed")
  expect tab.texts(css(".moves p")) == ["No angle moved."]
  set_damping(tab, 30)
  go_to(tab, "Targets")
  tab.click("Use the angles I sailed")
  expect tab.texts(css(".moves p")) == ["Beat moved: 8 kn from none to 42°."]
  expect tab.is_visible("Beat at 42° in 8 kn: 6.00 kn from 238 readings, 4.46 kn made good")
}

test "settings from before damping open with none, and keep their limits" {
  tab = open_saved([log_of(lumpy)])
  tab.store(:local, "settings", `{"limits":{"settle_seconds":60,"speed_swing":100}}`)
  tab.reload()
  wait(1s)
  go_to(tab, "Discard")
  expect tab.value("Damping") == "0" and tab.is_visible("Kept: 223 (74%)")
}

// The engine starts 16 seconds after the last reading that's kept, and the tow at once.
test "neither motoring nor what's struck out reaches a target through the means" {
  log = log_of(row => match row {
    0..=19 => "6.7,10,53.1,90,0"
    20..=249 => usual_row
    else => "6.7,10,53.1,90,900"
  })

  tab = open_saved([log])
  strike_out(tab, 0, 19)
  set_damping(tab, 30)
  expect verdicts(tab)
    == ["Kept: 189 (63%)", "Under engine: 65 (22%)", "Struck out: 20 (7%)", "Near a gap: 26 (9%)"]
  expect kept_lines(tab) == ["189 of 8,90,starboard,6.00,8.00,90"]
}
