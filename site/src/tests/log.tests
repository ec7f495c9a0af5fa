import test_tabs { css, open_tab, wait }
import ./fixtures {
  go_to, header, leg, nmea_reach, open_with, paste_log, reach_sentences, rmc, short_race,
  ten_o_clock, verdicts,
}

with test_tabs

test "a pasted log replaces the sample, along with its old polar" {
  tab = open_with(short_race())
  expect tab.texts(css(".cell.measured b")) == ["6.40", "5.00"]
  expect tab.is_visible("90° in 8 kn: 6.40 kn from 95 readings")
  expect tab.is_visible("150° in 8 kn: 5.00 kn from 47 readings")
  expect tab.count(css(".cell.old")) == 0 and tab.count(css(".cell.blank")) == 75
  tab.click("See the sample")
  expect tab.value("Fewest readings") == "60" and tab.count(css(".cell.old")) > 0
}

test "a day that's pasted twice counts once" {
  tab = open_with(short_race())
  paste_log(tab, short_race())
  expect tab.texts(css(".logs h3")) == ["Paste 1", "Paste 2"]
  expect tab.is_visible("Each second counts once, which leaves out 240 readings.")
  go_to(tab, "Targets")
  expect tab.is_visible("90° in 8 kn: 6.40 kn from 95 readings")
}

test "columns with strange names can be chosen, and bad lines are listed" {
  tab = open_tab("/")
  paste_log(tab, short_race().replace("bsp", "paddle") + "garbage\n")
  expect tab.is_visible("Choose a column for: boat speed.") and tab.is_visible("No readings")
  tab.type("Boat speed", "paddle")
  expect tab.is_visible("240 readings, 12 Jun 10:00 to 10:19")
  tab.click("1 line couldn't be read")
  expect tab.texts(css(".problems li"))
    == ["Line 242: Time can't be “garbage”. Write it like 2026-06-12 10:00:00"]
}

test "text that isn't a log is refused, and stays in the field" {
  tab = open_tab("/")
  paste_log(tab, "Dear diary, it was windy.")
  expect tab.has_text(css(".toast"), "isn't a log") and tab.is_visible("The sample's logs")
  expect tab.value("Instrument readings") == "Dear diary, it was windy."
}

test "a long paste and dropped files go straight in" {
  set_time_limit(120s)
  tab = open_tab("/")
  go_to(tab, "Log")
  tab.paste("Instrument readings", header + leg(0, 2000, 8.0, 90.0, 6.0))
  tab.add_file("a.csv", "text/csv", "\u{feff}{short_race()}".bytes)
  tab.add_file("b.csv", "text/csv", short_race().replace("\n", "\r").bytes)
  tab.drop_files(css(".drop-zone"), ["a.csv", "b.csv"])
  wait(1s)
  expect tab.value("Instrument readings") == ""
  expect tab.texts(css(".logs header p")).map(it => it.cut(' ').0) == ["2,000", "240", "240"]
}

test "logs and settings outlast a reload, and a removal reaches another tab" {
  tab = open_with(short_race())
  tab.reload()
  other = open_tab("/")
  wait(1s)
  expect tab.is_visible("90° in 8 kn: 6.40 kn from 95 readings")
  expect other.is_visible("90° in 8 kn: 6.40 kn from 95 readings")
  go_to(tab, "Log")
  tab.click("Remove Paste 1")
  tab.click("Cancel")
  tab.click("Remove Paste 1")
  tab.click("Remove")
  wait(1s)
  expect other.is_visible("There are no readings to work with yet.")
}

test "a log still works when the browser can't save it" {
  tab = open_tab("/")
  tab.set_storage_full(true)
  paste_log(tab, short_race())
  expect tab.has_text(css(".toast"), "couldn't save Paste 1")
  expect tab.is_visible("240 readings, 12 Jun 10:00 to 10:19")
}

test "raw NMEA makes targets too" {
  tab = open_with(nmea_reach())
  expect tab.is_visible("90° in 8 kn: 6.00 kn from 137 readings")
  go_to(tab, "Log")
  expect tab.texts(css(".logs li")) == ["Paste 1 199 readings, 12 Jun 10:00 to 10:03"]
}

// The second GPS is 1024 weeks behind, on 27 October 2006.
test "two GPSs that send the same sentence don't double the evidence" {
  seconds = List.filled_by(100, it => {
    now = ten_o_clock + it
    "{rmc(now)}{reach_sentences}$ERRPM,E,1,0,,A\n{rmc(now - 1024 * 7 * 86_400)}"
  })

  tab = open_tab("/")
  paste_log(tab, seconds.join(""))
  expect tab.texts(css(".logs li")) == ["Paste 1 99 readings, 12 Jun 10:00 to 10:01"]
  expect verdicts(tab)[0] == "Kept: 37 (37%)"
  go_to(tab, "Targets")
  expect tab.is_visible("90° in 8 kn: blank, too few readings")
}

test "two problems on one line are both listed" {
  tab = open_tab("/")
  paste_log(tab, "$IIHDG,90.0,,,,\n$IIHDG,91.0,,,,*00")
  tab.click("2 lines couldn't be read")
  expect tab.texts(css(".problems li"))
    == ["Line 2: Its checksum is wrong", "Line 2: The log never gives the time (RMC or ZDA)"]
}

test "two tabs that add logs at the same time both end up with both" {
  (first, second) = (open_tab("/"), open_tab("/"))
  for (tab, from) in [(first, 0), (second, 3600)] {
    go_to(tab, "Log")
    tab.paste("Instrument readings", header + leg(from, 60, 8.0, 90.0, 6.0))
  }

  first.click("Add these readings")
  second.click("Add these readings")
  wait(1s)
  expect first.is_visible("120 readings") and second.is_visible("120 readings")
}

test "a log whose file has gone says so" {
  tab = open_tab("/")
  tab.store(:local, "logs", `{"entries":[{"id":"gone","name":"Monday","layout":{}}]}`)
  tab.reload()
  wait(1s)
  tab.click("Add a log")
  expect tab.has_text(css(".logs"), "This browser can't find it.")
}

// 5 m/s is 9.72 knots, and 11.112 km/h is 6.
test "each speed's unit can be chosen" {
  tab = open_tab("/")
  paste_log(tab, header + "2026-06-12 10:00:00,11.112,5,0,0,0")
  tab.click("Columns and units")
  tab.type("Wind speed is in", "m/s")
  tab.type("Boat speed is in", "km/h")
  go_to(tab, "True wind")
  expect tab.texts(css(".facts dd"))[..2] == ["9.72 kn, 0.0° starboard", "6.00 kn"]
}

test "a column that's chosen by hand brings its unit" {
  tab = open_tab("/")
  paste_log(tab, "time,bsp,Masthead (m/s),awa,hdg,rpm\n2026-06-12 10:00:00,6,5,0,0,0")
  tab.type("Apparent wind speed", "Masthead (m/s)")
  go_to(tab, "True wind")
  expect tab.texts(css(".facts dd"))[..2] == ["9.72 kn, 0.0° starboard", "6.00 kn"]
}
