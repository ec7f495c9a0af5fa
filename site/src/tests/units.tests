// Logs that state their units. These are pasted, since a saved log has its units chosen already.
import test_tabs { BrowserTab, css, open_tab }
import ./fixtures {
  go_to, log_of, open_saved, paste_log, reach_sentences, rmc, ten_o_clock, verdicts, warnings,
}

with test_tabs

fn open_pasted(text: Str) -> BrowserTab {
  tab = open_tab("/")
  paste_log(tab, text)
  tab
}

// What the cards say of each instrument.
fn instruments(tab: BrowserTab) -> List<Text> {
  go_to(tab, "Log")
  tab.texts(css(".instruments > div"))
}

test "wind in m/s makes its target at 90° in 12 knots" {
  top = each(
    "time,bsp,aws_m_s,awa,hdg,rpm",
    "time,bsp,AWS (m s-1),awa,hdg,rpm",
    "time,bsp,AWS (meters per second),awa,hdg,rpm",
    "time,bsp,aws,awa,hdg,rpm\n,kn,m/s,,,",
    "time,bsp,aws,awa,hdg,rpm\n\nUTC,kn,m/s,deg,deg,rpm",
  )
  tab = open_pasted(log_of(_ => "7,7.15,59.7,90,0", names: top))
  expect instruments(tab)[1].ends_with(", in m/s")
  go_to(tab, "Targets")
  expect tab.is_visible("90° in 12 kn: 7.00 kn from 238 readings")
}

test "a unit is found though it's run together with the name" {
  tab = open_pasted(log_of(_ => "6,18.52,53.1,90,0", names: "time,bsp,awskmh,awa,hdg,rpm"))
  go_to(tab, "Targets")
  expect tab.is_visible("90° in 8 kn: 6.00 kn from 238 readings")
}

test "NMEA's wind may be in km/h" {
  sentences = reach_sentences.replace("10.0,N", "18.52,K") + "$ERRPM,E,1,0,,A\n"
  tab = open_saved([List.filled_by(300, it => rmc(ten_o_clock + it) + sentences).join("")])
  expect tab.is_visible("90° in 8 kn: 6.00 kn from 237 readings")
}

test "a turn of one radian is a maneuver" {
  log = log_of(
    row => "6,10,53.1,{if row < 150 { "1.5" } else { "2.5" }},0",
    names: "time,bsp,aws,awa,hdg (rads),rpm",
  )
  tab = open_pasted(log)
  expect verdicts(tab) == ["Kept: 178 (59%)", "Maneuver: 60 (20%)", "Near a gap: 62 (21%)"]
}

test "a card shows each instrument's column and unit under every header, and follows a choice" {
  (first, second) = ("time,bsp,AWS (ft/s),awa,hdg (rads),rpm", "time,stw_kph,aws,awa_rad,hdg,rpm")
  days = [first, second, first].map(names => log_of(_ => "6,10,1,1,0", names: names, rows: 1))
  tab = open_pasted(days.join(""))
  expect instruments(tab) == [
    "Boat speed bsp, in knots stw_kph, in km/h",
    "Apparent wind speed AWS (ft/s), in knots aws, in knots",
    "Apparent wind angle awa, in degrees awa_rad, in radians",
    "Heading hdg (rads), in radians hdg, in degrees",
  ]

  tab.click("Columns and units")
  tab.type("Wind speed is in", "mph")
  expect instruments(tab)[1] == "Apparent wind speed AWS (ft/s), in mph aws, in mph"
}

test "a card says when an instrument has no column" {
  tab = open_pasted(log_of(_ => "6,10,53.1,90,0", names: "time,paddle,aws,awa,hdg,rpm", rows: 1))
  expect instruments(tab)[0] == "Boat speed No column"
  tab.type("Boat speed", "paddle")
  expect instruments(tab)[0] == "Boat speed paddle, in knots"
}

test "a log that was saved in knots, though it states m/s, is warned of until that's changed" {
  tab = open_saved([log_of(_ => "7,7.15,59.7,90,0", names: "time,bsp,aws_m_s,awa,hdg,rpm")])
  expect warnings(tab) == [
    "Day 0 gives its apparent wind speed in m/s, but it's read in knots. Columns and units, under Log, can change that.",
  ]
  go_to(tab, "Log")
  tab.click("Columns and units")
  tab.type("Wind speed is in", "m/s")
  expect warnings(tab).is_empty() and tab.is_visible("90° in 12 kn: 7.00 kn from 238 readings")
}
