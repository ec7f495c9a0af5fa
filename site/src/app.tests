import test_tabs { css, open_tab, wait }
import ./tests/fixtures { go_to, header, leg, open_with, row_headings, short_race }

with test_tabs

test "the page opens on a sample's table, in which every cell has a mark" {
  tab = open_tab("/")
  marked = [".cell.measured", ".cell.old", ".cell.blank"].map(it => tab.count(css(it)))
  expect marked.all(count => count > 0) and marked.sum() == 91
  expect row_headings(tab) == "Beat 40° 45° 52° 60° 75° 90° 110° 120° 135° 150° 165° Run"
  expect tab.count(css(".omission")) == 0
  tab.type("Fewest readings", "100000")
  tab.press("enter")
  expect tab.count(css(".cell.old")) == 84 and tab.count(css(".cell.blank")) == 7
}

test "with a long log, a slider waits for a pause, and its change outlasts its stage" {
  set_time_limit(120s)
  tab = open_tab("/")
  go_to(tab, "Log")
  tab.paste("Instrument readings", header + leg(0, 50_001, 8.0, 90.0, 6.0))
  wait(1s)
  go_to(tab, "Calibrate")
  tab.type("Wind vane", "10")
  expect tab.is_visible("+1.0°") and tab.is_visible("Vane 0.0°")
  go_to(tab, "Log")
  wait(1s)
  expect tab.is_visible("Vane +1.0°")
}

test "a log that's all motoring says why its table is empty, and every stage still draws" {
  tab = open_with(header + leg(0, 60, 8.0, 90.0, 6.0, rpm: "1800"))
  expect tab.is_visible("No reading was kept. The commonest reason is “Under engine”.")
  for stage in Stage.all {
    go_to(tab, stage.title)
    expect tab.count(css("main h2")) > 0
  }
}

test "with no logs, every stage leads back to the log" {
  tab = open_tab("/")
  tab.click("Use my own log")
  for stage in Stage.all.filter(it => it != :log) {
    go_to(tab, stage.title)
    tab.click("Add a log")
    expect tab.is_visible("There are none yet. Add as many days as you like, in any order.")
  }
}

test "no run of clicks makes the page panic" {
  set_time_limit(5m)
  tab = open_with(short_race())
  tab.run_random_steps(150)
  expect tab.is_visible("Sailing Log to Targets")
}

test "every stage fits a phone" {
  set_time_limit(120s)
  tab = open_tab("/")
  tab.resize(390, 800)
  for stage in Stage.all {
    go_to(tab, stage.title)
    expect not tab.overflows_horizontally(css("html"))
  }
}

// The chart's panel is at its narrowest at 1,240 pixels.
test "the seven winds above the chart stay on one line" {
  set_time_limit(120s)
  tab = open_tab("/")
  for width in [1240, 1280] {
    tab.resize(width, 800)
    expect tab.bounding_box(css(".wind-picker button", text: "20 kn")).y
      == tab.bounding_box(css(".wind-picker button:first-child")).y
    expect not tab.overflows_horizontally(css(".wind-picker"))
  }
}
