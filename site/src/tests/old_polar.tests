// What becomes of an old polar's targets, rows and columns.
import test_tabs { BrowserTab, css }
import ./fixtures {
  cell_counts, fetch, go_to, log_of, open_saved, use_old_polar, usual_row, warnings,
}

with test_tabs

const sparse_polar = "TWA;6;8;10\n45;4.5;5.5;6.2\n90;;7.0;\n150;4.0;5.2;6.3"

// The log is too short for any of its readings to be kept.
fn open_with_polar(polar: Str, browser: Str) -> BrowserTab {
  tab = open_saved([log_of(_ => usual_row, rows: 30)], browser: browser)
  use_old_polar(tab, polar)
  tab
}

fn set_headings(tab: BrowserTab, winds: Str, angles: Str) {
  go_to(tab, "Targets")
  tab.click("Rows and columns…")
  tab.type("True wind speeds", winds)
  tab.type("True wind angles", angles)
  tab.click("Apply")
}

fn headings(tab: BrowserTab) -> Text {
  go_to(tab, "Targets")
  tab.click("Rows and columns…")
  found = "{tab.value("True wind speeds")} by {tab.value("True wind angles")}"
  tab.click("Cancel")
  found
}

test "an exported polar brings its table back in a fresh browser" {
  first = open_with_polar(sparse_polar, "first")
  set_headings(first, "6 8 10 12", "45 90 120 150")
  file = fetch(first, "polar")
  tab = open_with_polar(file, "fresh")
  expect headings(tab) == "6 8 10 12 by 45 90 120 150"
  expect tab.count(css(".cell.old")) == 7 and tab.count(css(".cell.blank")) == 9
  expect tab.is_visible("90° in 8 kn: old target of 7.00 kn, too few readings")
  expect warnings(tab).is_empty() and fetch(tab, "polar") == file
}

// Files that are already out there have to go on working, so this one is written out.
test "a polar that an earlier release exported after a light weekend keeps its stronger winds" {
  tab = open_with_polar(
    """
      ! The 75th percentile of boat speed, where a cell has 60 readings or more
      ! Corrections: vane 0 deg, wind speed 0%, boat speed 0%
      ! Maneuvers: turns over 20 deg, with 45 s to settle
      ! Swings: wind 3.00 kn and 20 deg, boat 0.80 kn
      ! 6 kn, too few readings, old at 90
      ! 6 kn, too few readings, blank at 150
      6\t42.5\t4.50\t90\t5.80
      ! 7.5 kn, too few readings, blank at 42.5 150
      7.5\t90\t6.40
      ! 20 kn, too few readings, blank at 42.5 90 150
      """,
    "fresh",
  )
  expect headings(tab) == "6 7.5 20 by 42.5 90 150"
  expect tab.texts(css(".cell b")).join(" ") == "4.50 – – 5.80 6.40 – – – –"
  expect tab.count(css(".cell .angle")) == 0
}

test "an exported polar that's all blank brings back its rows and columns" {
  first = open_with_polar(sparse_polar, "first")
  set_headings(first, "7 9", "50 100")
  tab = open_with_polar(fetch(first, "polar"), "fresh")
  expect tab.count(css("dialog")) == 0 and headings(tab) == "7 9 by 50 100"
}

test "an old target that has no cell is warned of until it has one" {
  tab = open_with_polar(sparse_polar, "first")
  expect headings(tab) == "6 8 10 by 45 150"
  expect warnings(tab) == [
    "1 old target has no cell, and is left out of the table and the files. Rows and columns, under Targets, can bring it in.",
  ]
  set_headings(tab, "6 8 10 12", "45 90 120 150")
  expect warnings(tab).is_empty()
  set_headings(tab, "6 10", "45 90 150")
  expect warnings(tab) == [
    "3 old targets have no cell, and are left out of the table and the files. Rows and columns, under Targets, can bring them in.",
  ]
}

test "a second speed for one cell is warned of, unless it's the same" {
  tab = open_with_polar("TWA;6;8\n45;4.5;5.5\n90;5.8;6.9\n90;5.8;7.2", "first")
  expect tab.texts(css(".cell b")) == ["4.50", "5.50", "5.80", "6.90"]
  expect warnings(tab) == [
    "1 old target is left out of the table and the files, because the old polar gives another speed first for the same wind and angle.",
  ]
}

type Pick = Int where 0 <= it < 3
type Rows = List<(Pick, [Bool; 3])> where it.size <= 5

// No two targets have the same speed, though a row's angle may come twice.
test "each old target is in the table or is counted in a warning" (rows: Rows, is_narrowed: Bool) {
  var polar = "TWA;6;8;10\n170;9.1;9.2;9.3", given = 3
  for row, (angle, is_filled) in rows {
    polar.add("\n{45 * (angle + 1)}")
    for column in 0..3 {
      polar.add(if is_filled[column] { ";{row + 1}.{column}" } else { ";" })
    }

    given += is_filled.count(it => it)
  }

  tab = open_with_polar(polar, "first")
  if is_narrowed { set_headings(tab, "8 10", "45 90") }
  warned =
    warnings(tab).sum(it => it.cut(' ').0.to_int() else panic("a warning begins with a count"))

  // A beat at 45° is shown twice once that's a row too.
  twice = if is_narrowed { tab.texts(css(".cell.old .angle")).count(it => it == "45°") } else { 0 }
  expect tab.count(css(".cell.old")) - twice + warned == given
  expect cell_counts(tab)[1] + warned == given
}
