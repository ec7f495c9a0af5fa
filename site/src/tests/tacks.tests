import test_tabs { css, open_tab }
import ./fixtures { ends_of, go_to, leg, open_with, set_least_readings, short_race, use_old_polar }

with test_tabs

test "the tacks are compared only where each has enough readings" {
  tab = open_with(short_race())
  go_to(tab, "Tacks")
  expect tab.texts(css(".lead.starboard > *")) == ["S +0.60", "5.80 · 6.40"]
  expect tab.is_visible("150° in 8 kn: too few readings to compare") and tab.is_visible("– · 5.00")
  expect tab.texts(css(".leads dd:not(.note)")) == ["Unknown", "Starboard +0.60 kn", "Unknown"]
  expect tab.attribute(css(".side.port circle"), "cx") == some("-232")
  expect tab.attribute(css(".side.starboard circle.current"), "cx") == some("256")
  set_least_readings(tab, 48)
  expect tab.count(css(".lead.starboard")) == 0 and tab.is_visible("Too few to compare")
}

test "once its vane is straight, the sample shows its slow port tack upwind" {
  tab = open_tab("/")
  go_to(tab, "Calibrate")
  tab.type("Wind vane", "-30")
  go_to(tab, "Tacks")
  expect tab.texts(css(".leads dd"))[0].starts_with("Starboard +")
}

// A knot is 40 units. Port makes 5.8 and 4.5 knots, and starboard 6.4 and 5.0.
test "each tack's curve is on its own side, and mirrored on the other" {
  tab = open_with(short_race() + leg(1200, 60, 8.0, -150.0, 4.5))
  use_old_polar(tab, "TWA;8;12\n90;6;7\n150;5;6\n")
  go_to(tab, "Tacks")
  expect ends_of(tab, ".port .own") == "-232 0 to -90 155.9"
  expect ends_of(tab, ".port .mirrored") == "232 0 to 90 155.9"
  expect ends_of(tab, ".starboard .own") == "256 0 to 100 173.2"
  expect tab.attribute(css(".port .cloud"), "d")?.starts_with("M-232 0h0") == some(true)
  expect tab.texts(css(".leads dd"))[4..] == ["Starboard +0.50 kn", "The mean of 1 cell"]
  expect tab.is_visible("Starboard +0.55 kn")
}
