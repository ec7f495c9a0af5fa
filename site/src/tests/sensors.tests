// Logs in which a sensor fails. Each is five minutes at a row a second.
import test_tabs { BrowserTab, css, wait }
import ./fixtures { fetch, go_to, log_of, open_saved, set_damping, verdicts }

with test_tabs

fn open_damped(seconds: Int, values_at: fn(Int) -> Text) -> BrowserTab {
  tab = open_saved([log_of(values_at)])
  set_damping(tab, seconds)
  tab
}

fn measured(tab: BrowserTab) -> List<Text> {
  go_to(tab, "Targets")
  tab.texts(css(".cell.measured b"))
}

fn with_a_spike(row: Int, speed: Str) -> Text {
  "{if row == 150 { speed } else { "6" }},10,53.1,90,0"
}

test "a dead masthead doesn't measure a run" {
  tab = open_saved([log_of(_ => "6,0,0,90,0")])
  tab.store(:local, "settings", `{"own_angles":{"runs":[[600,1800]]}}`)
  wait(1s)
  expect measured(tab).is_empty() and tab.is_visible("Run at 180° in 6 kn: blank, too few readings")
  expect verdicts(tab) == ["Kept: 0 (0%)", "Near a gap: 62 (21%)", "Sensor fault: 238 (79%)"]
}

test "a spike of over twice the boat's speed is in no mean" {
  speed = each("40", "12.01")
  tab = open_damped(each(30, 0), row => with_a_spike(row, speed))
  expect measured(tab) == ["6.00"]
  expect verdicts(tab)
    == ["Kept: 207 (69%)", "Near a gap: 62 (21%)", "Sensor fault: 1 (<1%)", "Unsteady: 30 (10%)"]
  lines = fetch(tab, "readings").lines().map(it => copy it)
  expect lines[151].starts_with("2026-06-12T10:02:30Z,sensor,,,starboard,{speed}")
  expect lines.count(it => it.contains(",kept,8,90,starboard,6.00,")) == 207
}

test "just twice the boat's speed is no fault" {
  tab = open_damped(30, row => with_a_spike(row, "12.00"))
  expect verdicts(tab) == ["Kept: 238 (79%)", "Near a gap: 62 (21%)"] and measured(tab) == ["6.10"]
}

test "a paddlewheel's zeros aren't damped away" {
  tab = open_damped(each(30, 0), row => "{if row % 20 < 2 { 0 } else { 6 }},10,53.1,90,0")
  expect measured(tab).is_empty()
  expect verdicts(tab)
    == ["Kept: 0 (0%)", "Stopped: 30 (10%)", "Near a gap: 56 (19%)", "Unsteady: 214 (71%)"]
}
