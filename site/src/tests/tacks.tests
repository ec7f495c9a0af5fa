import test_tabs { css, open_tab }
import ./fixtures { go_to, open_with, set_least_readings, short_race }

with test_tabs

test "the tacks are compared only where each has enough readings" {
  tab = open_with(short_race())
  go_to(tab, "Tacks")
  expect tab.texts(css(".lead.starboard > *")) == ["S +0.60", "5.80 · 6.40"]
  expect tab.is_visible("150° in 8 kn: too few readings to compare") and tab.is_visible("– · 5.00")
  expect tab.texts(css(".leads dd:not(.note)")) == ["Unknown", "Starboard +0.60 kn", "Unknown"]
  expect tab.attribute(css(".side.port circle"), "cx") == some("-232")
  expect tab.attribute(css(".side.starboard circle.current"), "cx") == some("256")
  set_least_readings(tab, 48)
  expect tab.count(css(".lead.starboard")) == 0 and tab.is_visible("Too few to compare")
}

test "once its vane is straight, the sample shows its slow port tack upwind" {
  tab = open_tab("/")
  go_to(tab, "Calibrate")
  tab.type("Wind vane", "-30")
  go_to(tab, "Tacks")
  expect tab.texts(css(".leads dd"))[0].starts_with("Starboard +")
}
