import codec
import csv
import sha256 { sha256 }
import test_tabs { css, open_tab }
import ./fixtures {
  fetch, go_to, open_certified, open_saved, open_with, row_headings, row_text, set_least_readings,
  short_race, the_beat, the_run, use_old_polar, verdicts, warnings,
}
import ../formats/exports { CellRecord, Knots, TargetKind }
import ../formats/polar_file { read_polar }

with test_tabs

// Downloads a file from a table that has one measured cell, two old ones and a blank.
fn lines_of(file: Str) -> List<Text> {
  tab = open_with(short_race())
  use_old_polar(tab, "TWA;8;12\n90;6.9;8.3\n150;5.1;\n")
  set_least_readings(tab, 48)
  fetch(tab, file).lines().map(it => copy it)
}

test "the exported table has each cell's mark and evidence" {
  lines = lines_of("table")
  expect lines[0].contains(
    "wind_kn,angle_deg,target_kn,source,readings,spells,port_readings,port_kn,"
  )
  expect lines[1..] == [
    "8.00,90.0,6.40,measured,95,2,48,5.80,47,,5.80,5.80,6.40,8.00,90.0,2026-06-12T10:00:50Z,2026-06-12T10:09:40Z,6.90,75,48,,",
    "12.00,90.0,8.30,old,0,0,0,,0,,,,,,,,,8.30,75,48,,",
    "8.00,150.0,5.10,old,47,1,0,,47,,5.00,5.00,5.00,8.00,150.0,2026-06-12T10:15:45Z,2026-06-12T10:19:35Z,5.10,75,48,,",
    "12.00,150.0,,blank,0,0,0,,0,,,,,,,,,,75,48,,",
  ]
}

test "the polar for routing marks its old and blank cells, and can be read back" {
  lines = lines_of("polar")
  expect lines == [
    "! The 75th percentile of boat speed, where a cell has 48 readings or more",
    "! Corrections: vane 0 deg, wind speed 0%, boat speed 0%",
    "! Maneuvers: turns over 20 deg, with 45 s to settle",
    "! Swings: wind 3.00 kn and 20 deg, boat 0.80 kn",
    "! 8 kn, too few readings, old at 150",
    "8\t90\t6.40\t150\t5.10",
    "! 12 kn, too few readings, old at 90",
    "! 12 kn, too few readings, blank at 150",
    "12\t90\t8.30",
  ]
  expect read_polar(lines.join("\n")).targets.map(it => it.speed) == [640, 510, 830]
}

test "the exported readings name a cell only for those that were kept" {
  lines = lines_of("readings")
  expect lines.size == 241 and lines.count(it => it.contains(",kept,8,90,")) == 95
  expect lines[81] == "2026-06-12T10:06:40Z,kept,8,90,port,5.80,8.00,90"
  expect lines[141].starts_with("2026-06-12T10:11:40Z,engine,,,port,7.50,")
}

// The page has to hand all three writers the same readings, grid and settings.
test "the sample's three files agree with each other, cell by cell" {
  set_time_limit(120s)
  tab = open_tab("/")
  (table, polar, readings) = (fetch(tab, "table"), fetch(tab, "polar"), fetch(tab, "readings"))
  var speeds_in = Map<Text, List<Text>>()
  for line in readings.lines()[1..] {
    cells = line.split(',').list()
    expect (cells[1] == "kept") == (cells[2] != "")
    if cells[1] == "kept" {
      speeds_in.get_or_insert("{cells[2]} {cells[3]}", []).push(cells[5])
    }
  }

  records = csv.decode<CellRecord>(table, ',')
  targets = read_polar(polar).targets
  for record in records {
    (wind, angle) = (record.wind_kn.units / 100, F64(record.angle_deg.units) / 10.0)
    speeds = (speeds_in.get("{wind} {angle}") else []).filter_map(it => Knots.read(it)).sorted()
    expect record.readings == speeds.size
    expect (record.source == :measured) == (speeds.size >= 60)
    if speeds.size >= 60 {
      expect record.target_kn == some(speeds[(3 * speeds.size + 3) / 4 - 1])
    }

    routed = targets.first_where(it => it.wind == 100 * wind and it.angle == record.angle_deg.units)
    expect routed.map(it => Int(it.speed)) == record.target_kn?.units
    marks = polar.lines().filter_map(line => {
      (mark, listed) = (try line.strip_prefix("! {wind} kn, too few readings, ")).cut_text(" at ")
      if (try listed).words().list().has("{angle}") { mark } else { none }
    })

    expect marks.join(" ") == if speeds.size >= 60 { "" } else { record.source.name }
  }

  expect records.sum(it => it.readings) == speeds_in.values().sum(it => it.size)
  expect TargetKind.all.all(kind => records.any(it => it.source == kind))
}

// If a change is meant to alter the sample's answers, check those and put their new hashes here.
test "the sample's counts and its three files are as they were" {
  set_time_limit(120s)
  tab = open_tab("/")
  expect tab.is_visible("34,140 readings") and tab.is_visible("81 of 91 measured")
  expect verdicts(tab)[0] == "Kept: 22,223 (65%)"
  expect ["table", "polar", "readings"].map(file => codec.hex(sha256(fetch(tab, file)))) == [
    "2097d93c6debb05baa86a880e59440462ffdfbe5b9ccfd77a98f51c2267e6b7a",
    "f9adc0dc32fc4c455e74c6a0708980fbb64c41c7396d9bfc4d9c61b1c0458297",
    "c3114077289021d3bf59f728d735b141313bd1abf8028eaa0dcaeb92517fbc15",
  ]
}

test "the preview lists the cells by wind and then by angle" {
  tab = open_with(short_race())
  use_old_polar(tab, "TWA;8;12\n90;6.9;8.3\n150;5.1;\n")
  go_to(tab, "Export")
  expect tab.texts(css("tbody .badge")) == ["Measured", "Measured", "Old", "Blank"]
  expect tab.texts(css("tbody td"))[..12].join(" ")
    == "8 kn 90° 6.40 Measured 95 2 5.80 6.40 5.80 5.80 6.40 6.90"
}

test "the sample's files say that they're a sample" {
  tab = open_tab("/")
  _ = fetch(tab, "polar")
  expect tab.downloads().map(it => it.name) == ["sample-polar.txt"]
}

test "a run that's on a row is in each file once, and comes back as both" {
  tab = open_certified(the_run())
  tab.click("Use the angles I sailed")
  expect tab.is_visible("150° in 10 kn: 6.50 kn from 238 readings")
  expect row_text(tab, "last").ends_with(" 150° 6.50 238 VMG 5.63")
  shown = tab.texts(css(".matrix td"))

  table = fetch(tab, "table")
  expect table.lines()[0].ends_with(",fewest_readings,course,made_good_kn")
  records = csv.decode<CellRecord>(table, ',')
  expect records.size == 17 and records.sum(it => it.readings) == 238
  with_a_course = table.lines()[1..].filter(it => not it.ends_with(",,")).map(line => {
    cells = line.split(',').list()
    "{cells[..4].join(" ")} {cells[20..].join(" ")}"
  })

  expect with_a_course == [
    "10.00 38.0 6.10 old beat 4.81",
    "8.00 40.0 5.60 old beat 4.29",
    "6.00 44.0 4.80 old beat 3.45",
    "6.00 142.0 4.60 old run 3.62",
    "8.00 146.0 5.60 old run 4.64",
    "10.00 150.0 6.50 measured run 5.63",
  ]
  expect fetch(tab, "readings").lines().count(it => it.contains(",kept,10,150,")) == 238

  polar = fetch(tab, "polar")
  expect polar.lines()[12..] == [
    "! 10 kn, beat at 38",
    "! 10 kn, run at 150, also a row",
    "! 10 kn, too few readings, old at 38 52 60 90",
    "10\t38\t6.10\t52\t7.00\t60\t7.20\t90\t7.60\t150\t6.50",
  ]
  fresh = open_saved([the_run()], browser: "fresh")
  use_old_polar(fresh, polar)
  expect row_headings(fresh) == "Beat 52° 60° 90° 150° Run"
  expect fresh.texts(css(".matrix td")) == shown and warnings(fresh).is_empty()
}

test "the readings name a beat by its angle" {
  readings = fetch(open_certified(the_beat()), "readings")
  expect readings.lines().count(it => it.contains(",kept,8,40,")) == 238
}
