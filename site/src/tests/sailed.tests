// Beat and run angles that come from the log.
import test_tabs { BrowserTab, css, wait }
import ./fixtures {
  fetch, open_certified, open_saved, row_headings, set_least_readings, steady, tally, the_beat,
  use_old_polar, warnings,
}

with test_tabs

// Presses the button, and returns what the page says of that.
fn use_sailed(tab: BrowserTab) -> List<Text> {
  tab.click("Use the angles I sailed")
  tab.texts(css(".moves p"))
}

fn own_angles(tab: BrowserTab) -> Text { tab.texts(css(".cell .angle")).join(" ") }

test "only the beat that was sailed moves, and it's saved" {
  tab = open_certified(the_beat())
  expect use_sailed(tab) == ["Beat moved: 8 kn from 40° to 42°."]
  expect tab.is_visible("Beat at 42° in 8 kn: 6.00 kn from 238 readings, 4.46 kn made good")
  expect use_sailed(tab) == ["No angle moved."]
  tab.reload()
  wait(1s)
  expect own_angles(tab) == "44° 42° 38° 142° 146°"
}

test "no angle moves unless its cell would be measured" {
  tab = open_certified(the_beat())
  set_least_readings(tab, 239)
  expect use_sailed(tab) == ["No angle moved."] and own_angles(tab) == "44° 40° 38° 142° 146°"
  set_least_readings(tab, 238)
  expect tab.count(css(".moves p")) == 0
  expect use_sailed(tab) == ["Beat moved: 8 kn from 40° to 42°."]
}

test "readings that are off the table give an angle, and motoring doesn't" {
  motoring = (
    steady("6", "13.53", "17.2", from: 3600) + steady("6", "13.53", "17.2", from: 7200)
  ).replace(",0\n", ",900\n")
  tab = open_saved([the_beat(), motoring, steady("6.5", "5.4", "113", from: 9000)])
  use_old_polar(tab, "TWA;8;10\n75;6;7\n90;6;7")
  expect tally(tab) == [0, 4, 0]
  expect use_sailed(tab)
    == ["Beat moved: 8 kn from none to 42°.", "Run moved: 10 kn from none to 150°."]
  expect tally(tab) == [2, 4, 0]
}

test "a blank beat comes back from an exported polar, which is then exported the same" {
  first = open_certified(the_beat())
  _ = use_sailed(first)
  set_least_readings(first, 239)
  file = fetch(first, "polar")
  tab = open_saved([the_beat()], browser: "fresh")
  set_least_readings(tab, 239)
  use_old_polar(tab, file)
  expect row_headings(tab) == "Beat 52° 60° 90° 150° Run"
    and own_angles(tab) == "44° 42° 38° 142° 146°"
  expect tally(tab) == [0, 16, 1] and warnings(tab).is_empty()
  expect fetch(tab, "polar") == file
}
