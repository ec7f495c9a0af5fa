// Which reason a reading gets, when it has several.
import test_tabs { BrowserTab }
import ./fixtures { fetch, go_to, kept_speeds, log_of, open_saved, strike_out, usual_row }

with test_tabs

fn open_with_row_150(values: Str) -> BrowserTab {
  open_saved([log_of(row => if row == 150 { values } else { usual_row })])
}

fn expect_row_150(tab: BrowserTab, verdict: Str, kept: Size) {
  expect fetch(tab, "readings").lines()[151].starts_with("2026-06-12T10:02:30Z,{verdict},")
  expect kept_speeds(tab) == List<Text>.filled(kept, "6.00")
}

test "the engine comes before what's struck out" {
  (rpm, verdict) = each(("1800", "engine"), ("", "engine_unknown"))
  tab = open_with_row_150("0.2,0,-53.1,200,{rpm}")
  strike_out(tab, 145, 154)
  expect_row_150(tab, verdict, 177)
}

test "what's struck out comes before a stop, and a stop before a maneuver" {
  tab = open_with_row_150("0.2,0,-53.1,200,0")
  strike_out(tab, 145, 154)
  expect_row_150(tab, "struck", 177)
  go_to(tab, "Discard")
  tab.click("Restore 12 Jun 10:02 to 10:02")
  expect_row_150(tab, "stopped", 177)
}

test "a maneuver comes before a sensor fault" {
  expect_row_150(open_with_row_150("6,0,-53.1,200,0"), "maneuver", 177)
}

test "a sensor fault by itself only costs the readings that it makes unsteady" {
  expect_row_150(open_with_row_150("6,0,53.1,90,0"), "sensor", 207)
}
