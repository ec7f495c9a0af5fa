import test_tabs { css }
import ./fixtures { go_to, header, open_with, short_race, ten_o_clock }

with test_tabs

test "a twisted vane is noticed, and one press evens out the tacks" {
  rows = List.filled_by(300, i => {
    "{ten_o_clock + 5 * i},6,15,{if i < 150 { "32,315" } else { "-24,45" }},0\n"
  })

  tab = open_with(header + rows.join(""))
  expect tab.is_visible("Check the vane")
  go_to(tab, "Calibrate")
  expect tab.is_visible("The median is 24.0° on port and 32.0° on starboard.")

  // The histogram runs from 23.5° to 33°, across 360 units.
  expect tab.attribute(css(".bars.port rect"), "x") == some("18.9")
  expect tab.attribute(css(".bars.starboard rect"), "x") == some("322.1")
  tab.click("Set the vane to −4.0°")
  expect tab.texts(css(".marker text")) == ["28.0°", "28.0°"] and tab.is_visible("Vane −4.0°")
  tab.click("Clear the corrections")
  expect tab.is_visible("Check the vane")
}

test "correcting both speeds by a quarter moves a target to the next wind" {
  tab = open_with(short_race())
  go_to(tab, "Calibrate")
  expect tab.is_visible("This check needs 100 steady upwind readings on each tack.")
  tab.type("Wind speed", "25")
  tab.type("Boat speed", "25")
  go_to(tab, "Targets")
  expect tab.is_visible("90° in 10 kn: 8.00 kn from 95 readings")
}
