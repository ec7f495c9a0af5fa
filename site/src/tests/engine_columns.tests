// Which of a log's columns are heard as engines, and which way round. What a report of the engine
// then rules out is in engine_times.tests.
import test_tabs { BrowserTab, css, open_tab, wait }
import ./fixtures { go_to, leg, log_of, open_saved, open_with, verdicts }

with test_tabs

// Five minutes on a beam reach. If the engines are off, 46 of its 60 readings are kept.
fn day(engine_names: Str, engine_cells: Str, from: Int = 0) -> Text {
  "time,bsp,aws,awa,hdg,{engine_names}\n" + leg(from, 60, 8.0, 90.0, 6.0, rpm: engine_cells)
}

fn open_columns(tab: BrowserTab) {
  go_to(tab, "Log")
  tab.click("Columns and units")
}

test "motoring is found in whichever engine column reports it" {
  (names, cells) = each(
    ("Gen RPM,Port RPM,Stbd RPM", "0,0,1800"),
    ("Shaft RPM,Engine", "0,on"),
    ("Engine (RPM),Stbd engine (RPM)", "0,1800"),
  )
  expect verdicts(open_with(day(names, cells)))[0] == "Kept: 0 (0%)"
}

test "a second engine's column is found, and can be set aside" {
  tab = open_with("time,bsp,aws,awa,hdg,rpm,Gen RPM\n" + leg(0, 60, 8.0, 90.0, 6.0, rpm: "0,3000"))
  expect tab.is_visible("No reading was kept. The commonest reason is “Under engine”.")
  go_to(tab, "Log")
  tab.click("Columns and units")
  tab.click("Remove: Gen RPM")
  go_to(tab, "Targets")
  expect tab.is_visible("90° in 8 kn: 6.00 kn from 46 readings")
}

test "choosing the engines by hand doesn't hide another under a later header" {
  tab = open_with(
    day("Gen RPM,Port RPM,Stbd RPM", "0,0,0")
      + day("Port RPM,Stbd RPM,Gen RPM", "1800,0,0", from: 3600)
  )
  open_columns(tab)
  tab.click("Remove: Gen RPM")
  expect verdicts(tab)[0] == "Kept: 46 (38%)"
}

test "a generator that's set aside stays so under a later header" {
  tab = open_with(day("RPM,Gen RPM", "0,3000") + day("RPM,Gen RPM,Depth", "0,3000,5", from: 3600))
  open_columns(tab)
  tab.click("Remove: Gen RPM")
  expect verdicts(tab)[0] == "Kept: 92 (77%)"
}

test "a column with any name can be added to the engines, and stays after a reload" {
  tab = open_with(day("RPM,Diesel", "0,1800"))
  expect verdicts(tab)[0] == "Kept: 46 (77%)"
  open_columns(tab)
  tab.type("Engines", "die")
  tab.click(css("[role=option]", text: "Diesel"))
  tab.reload()
  wait(1s)
  expect verdicts(tab)[0] == "Kept: 0 (0%)"
}

test "a log that an earlier release saved keeps its choices, and has its other engines heard" {
  (cells, expected) =
    each(("0,0,0", "Kept: 46 (77%)"), ("1,0,0", "Kept: 0 (0%)"), ("0,0,1800", "Kept: 0 (0%)"))
  columns =
    `[["time",0],["boat_speed",1],["wind_speed",2],["wind_angle",3],["heading",4],["engine",5]]`
  tab = open_tab("/")
  tab.store_file("log-a", day("Diesel,Port RPM,Stbd RPM", cells).bytes)
  tab.store(
    :local,
    "logs",
    `{"entries":[{"id":"a","name":"Monday","layout":{"columns":` + columns + "}}]}",
  )
  tab.reload()
  wait(1s)
  expect verdicts(tab)[0] == expected
}

test "NMEA 2000's name for RPM is heard" {
  tab = open_with(log_of(_ => "6,10,53.1,90,1800", names: "time,bsp,aws,awa,hdg,Engine Speed"))
  go_to(tab, "Discard")
  expect tab.is_visible("Under engine: 300 (100%)")
}

fn engines_named(tab: BrowserTab) -> List<Text> {
  go_to(tab, "Log")
  tab.texts(css(".heard"))
}

test "a log's card names the columns that are heard, or says where to add one" {
  (names, cells, expected) = each(
    ("Engine Speed", "1800", "Taken for an engine: Engine Speed"),
    ("Diesel", "1800", "No column was taken for an engine. Add one under Columns and units."),
    ("rpm,Depth,RPM", "0,5,0", "Taken for engines: rpm, RPM (2)"),
  )
  log = log_of(_ => "6,10,53.1,90,{cells}", names: "time,bsp,aws,awa,hdg,{names}")
  expect engines_named(open_with(log)) == [expected]
}

test "the card follows the engines that are added and taken out" {
  tab = open_with(log_of(_ => "6,10,53.1,90,0,1800", names: "time,bsp,aws,awa,hdg,rpm,Diesel"))
  expect engines_named(tab) == ["Taken for an engine: rpm"]
    and verdicts(tab)[0] == "Kept: 238 (79%)"
  open_columns(tab)
  tab.type("Engines", "die")
  tab.click(css("[role=option]", text: "Diesel"))
  expect engines_named(tab) == ["Taken for engines: rpm, Diesel"]
    and verdicts(tab)[0] == "Kept: 0 (0%)"
  open_columns(tab)
  tab.click("Remove: rpm")
  expect engines_named(tab) == ["Taken for an engine: Diesel"]
}

test "the card names the engines under a later header too, once each" {
  tab = open_with(
    day("Depth", "5") + day("Port RPM", "0", from: 3600) + day("Motor,PORT RPM", "0,0", from: 7200)
  )
  expect engines_named(tab) == ["Taken for engines: Port RPM, Motor"]
}

test "five minutes of sailing count and five of motoring don't, whichever way the engine is named" {
  (name, sailing, motoring) = each(
    ("engine_off", "true", "false"),
    ("EngineOff", "1", "0"),
    ("Port motor off", "1", "0"),
    ("Engine on/off", "0", "1"),
    ("Engine (0=off)", "0", "1"),
  )
  log = log_of(
    row => if row < 300 { "6,10,53.1,90,{sailing}" } else { "7.5,10.97,46.8,90,{motoring}" },
    names: "time,bsp,aws,awa,hdg,{name}",
    rows: 600,
  )
  tab = open_saved([log])
  expect tab.texts(css(".cell.measured b")) == ["6.00"]
  expect verdicts(tab) == ["Kept: 239 (40%)", "Under engine: 315 (53%)", "Near a gap: 46 (8%)"]
}

test "the card says in which columns yes means off, under any header" {
  text = day("engine_off,Engine on/off", "1,0") + day("rpm,Port motor off", "0,yes", from: 3600)
  expect engines_named(open_saved([text])) == [
    "Taken for engines: engine_off, Engine on/off, rpm, Port motor off",
    "True, yes and 1 mean that the engine is off in: engine_off, Port motor off",
  ]
}
