// The navigator's choices, as they come back on a later visit.
import test_tabs { BrowserTab, css, open_tab, wait }
import ./fixtures { go_to, log_of, paste_log, set_damping, strike_out }

with test_tabs

// Nothing in it says that the wind is in km/h, or that the last column is an engine's.
fn diesel_log() -> Text {
  log_of(
    row => "6,18.52,53.1,90,{if row == 150 { "" } else { "yes" }}",
    names: "time,bsp,aws,awa,hdg,Diesel off",
  )
}

fn expect_choices_after_a_reload(tab: BrowserTab) {
  tab.reload()
  wait(1s)
  expect tab.is_visible("90° in 8 kn: 6.00 kn from 178 readings")
  expect tab.is_visible("The 75th percentile of 178 readings, from 2 spells.")
  expect tab.is_visible("5 s either side")
  go_to(tab, "Log")
  expect tab.is_visible("True, yes and 1 mean that the engine is off in: Diesel off")
}

test "an engine, a unit, vouching, what's struck out and the damping all outlast a reload" {
  tab = open_tab("/")
  paste_log(tab, diesel_log())
  tab.click("Columns and units")
  tab.type("Engines", "die")
  tab.click(css("[role=option]", text: "Diesel off"))
  tab.type("Wind speed is in", "km/h")
  tab.click("The engine was off wherever Paste 1 doesn't say")
  strike_out(tab, 200, 259)
  set_damping(tab, 5)
  expect_choices_after_a_reload(tab)
}

// Browsers already hold these, so they're written out just as an earlier release saved them.
const saved_logs = [
  `{"entries":[{"id":"a","name":"Paste 1","layout":{"stet_version":2,"columns":[["time",0],`,
  `["boat_speed",1],["wind_speed",2],["wind_angle",3],["heading",4]],"is_engine":[[5,true]],`,
  `"wind_unit":"kilometers_an_hour","boat_unit":"knots"},"is_engine_off":true}]}`,
].join("")

const saved_settings = [
  `{"calibration":{"vane":0,"wind_percent":0,"boat_percent":0},"limits":{"settle_seconds":45,`,
  `"turn_degrees":20,"wind_swing":300,"speed_swing":80,"angle_swing":200,"damping_seconds":5},`,
  `"struck":[{"from":1781258600,"to":1781258659}],"winds":[600,800,1000,1200,1400,1600,2000],`,
  `"angles":[400,450,520,600,750,900,1100,1200,1350,1500,1650],"own_angles":{"beats":[],`,
  `"runs":[]},"method":{"percentile":75,"least_readings":60},"old_polar":[]}`,
].join("")

test "the same choices open if an earlier release saved them" {
  tab = open_tab("/")
  tab.store_file("log-a", diesel_log().bytes)
  tab.store(:local, "logs", saved_logs)
  tab.store(:local, "settings", saved_settings)
  expect_choices_after_a_reload(tab)
}
