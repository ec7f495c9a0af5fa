// Beat and run angles that come from the log.
import test_tabs { BrowserTab, css, wait }
import ./fixtures {
  cell_counts, certificate, fetch, log_of, open_certified, open_saved, row_headings,
  set_least_readings, the_beat, the_run, type_heading, use_old_polar, warnings,
}
import ../formats/polar_file { read_polar }

with test_tabs

// Presses the button, and returns what the page says of that.
fn use_sailed(tab: BrowserTab) -> List<Text> {
  tab.click("Use the angles I sailed")
  tab.texts(css(".moves p"))
}

fn own_angles(tab: BrowserTab) -> Text { tab.texts(css(".cell .angle")).join(" ") }

test "only the beat that was sailed moves, and it's saved" {
  tab = open_certified(the_beat())
  expect use_sailed(tab) == ["Beat moved: 8 kn from 40° to 42°."]
  expect tab.is_visible("Beat at 42° in 8 kn: 6.00 kn from 238 readings, 4.46 kn made good")
  expect use_sailed(tab) == ["No angle moved."]
  tab.reload()
  wait(1s)
  expect own_angles(tab) == "44° 42° 38° 142° 146°"
}

test "no angle moves unless its cell would be measured" {
  tab = open_certified(the_beat())
  set_least_readings(tab, 239)
  expect use_sailed(tab) == ["No angle moved."] and own_angles(tab) == "44° 40° 38° 142° 146°"
  set_least_readings(tab, 238)
  expect tab.count(css(".moves p")) == 0
  expect use_sailed(tab) == ["Beat moved: 8 kn from 40° to 42°."]
}

test "readings that are off the table give an angle, and motoring doesn't" {
  motoring = [3600, 7200].map(from => log_of(_ => "6,13.53,17.2,90,900", from: from)).join("")
  tab = open_saved([the_beat(), motoring, log_of(_ => "6.5,5.4,113,90,0", from: 9000)])
  use_old_polar(tab, "TWA;8;10\n75;6;7\n90;6;7")
  expect cell_counts(tab) == [0, 4, 0]
  expect use_sailed(tab)
    == ["Beat moved: 8 kn from none to 42°.", "Run moved: 10 kn from none to 150°."]
  expect cell_counts(tab) == [2, 4, 0]
}

test "a blank beat comes back from an exported polar, which is then exported the same" {
  first = open_certified(the_beat())
  _ = use_sailed(first)
  set_least_readings(first, 239)
  file = fetch(first, "polar")
  tab = open_saved([the_beat()], browser: "fresh")
  set_least_readings(tab, 239)
  use_old_polar(tab, file)
  expect row_headings(tab) == "Beat 52° 60° 90° 150° Run"
    and own_angles(tab) == "44° 42° 38° 142° 146°"
  expect cell_counts(tab) == [0, 16, 1] and warnings(tab).is_empty()
  expect fetch(tab, "polar") == file
}

fn left_out(tab: BrowserTab) -> List<Text> { warnings(tab).map(it => it.cut(',').0) }

test "an old beat is compared with a measured one, and is only warned of while there's none" {
  tab = open_certified(the_beat())
  expect tab.count(css(".rival")) == 0 and tab.is_visible("+0.40 kn")
  _ = use_sailed(tab)
  tab.reload()
  wait(1s)
  expect tab.texts(css(".facts > *"))[4..8] == [
    "Measured beat", "6.00 kn at 42° 4.46 kn made good",
    "Old beat", "5.60 kn at 40° 4.29 kn made good",
  ]
  expect left_out(tab).is_empty()
  set_least_readings(tab, 239)
  expect tab.is_visible("Beat at 42° in 8 kn: blank, too few readings")
  expect left_out(tab) == ["1 old target has no cell"] and tab.count(css(".rival")) == 0
}

test "a measured beat excuses no other old target" {
  tab = open_saved([the_beat()])
  use_old_polar(tab, certificate.replace("8 40", "8 36 5.0 40"))
  _ = use_sailed(tab)
  expect left_out(tab) == ["1 old target has no cell"]
  type_heading(tab, "Beat angle in 6 kn", "45")
  type_heading(tab, "Run angle in 8 kn", "147")
  expect left_out(tab) == ["3 old targets have no cell"]
}

test "an old run is compared too, but a row that's taken out doesn't become one" {
  tab = open_saved([the_run()])
  use_old_polar(tab, certificate + " 160 5.5")
  _ = use_sailed(tab)
  rivals: List<Text> = ["6.50 kn at 150° 5.63 kn made good", "5.50 kn at 160° 5.17 kn made good"]
  expect tab.texts(css(".rival")) == rivals and left_out(tab).is_empty()
  type_heading(tab, "True wind angles", "52 60 90")
  expect tab.texts(css(".rival")) == rivals and left_out(tab) == ["2 old targets have no cell"]
}

test "settings from before beats and runs open as they did, and their polar still has its beats" {
  targets = read_polar(certificate).targets
    .map(it => "\{\"wind\":{it.wind},\"angle\":{it.angle},\"speed\":{it.speed}}")
  tab = open_saved([the_beat()])
  tab.store(
    :local,
    "settings",
    `{"winds":[600,800,1000],"angles":[520,600,900,1500],"old_polar":[` + targets.join(",") + "]}",
  )
  tab.reload()
  wait(1s)
  expect row_headings(tab) == "52° 60° 90° 150°" and cell_counts(tab) == [0, 12, 0]
  expect left_out(tab) == ["5 old targets have no cell"]
  expect use_sailed(tab) == ["Beat moved: 8 kn from none to 42°."]
  expect left_out(tab) == ["4 old targets have no cell"] and tab.count(css(".rival")) == 2
}
