// Logs that only report the engine now and then.
import test_tabs { BrowserTab, css, wait }
import ./fixtures { go_to, header, open_saved, paste_log, reach, reach_sentences, rmc, ten_o_clock }

with test_tabs

fn tally(tab: BrowserTab) -> Text {
  go_to(tab, "Discard")
  tab.texts(css(".tally b"))[..2].join(", ")
}

fn every_two_minutes(second: Int, word: Str) -> Text {
  if second % 120 == 0 { word } else { "" }
}

test "the blanks between reports of motoring are motoring, whatever is vouched for" {
  tab = open_saved(
    [reach(601, "rpm", it => every_two_minutes(it, "1800"))],
    is_vouched: each(false, true),
  )
  expect tally(tab) == "Kept: 0 (0%), Under engine: 601 (100%)"
}

test "one engine's word doesn't stop another" {
  text = reach(
    601,
    "port rpm,stbd rpm",
    it => "{every_two_minutes(it, "1800")},{every_two_minutes(it - 1, "0")}",
  )
  expect tally(open_saved([text], is_vouched: each(false, true)))
    == "Kept: 0 (0%), Under engine: 601 (100%)"
}

// Fifteen minutes, in which the engine only speaks twice.
fn reach_with_a_stop(stop: Int) -> Text {
  reach(901, "rpm", it => if it == 0 { "1800" } else if it == stop { "0" } else { "" })
}

test "an engine runs until its next word, if that comes within ten minutes" {
  tab = open_saved([reach_with_a_stop(600)], is_vouched: true)
  expect tally(tab) == "Kept: 240 (27%), Under engine: 645 (72%)"
  go_to(tab, "Export")
  tab.click("Download the readings")
  wait(1s)
  file = tab.downloads()[0].text()
  kept = file.lines().filter(it => it.contains(",kept,")).map(it => it[11..19])
  expect (kept[0], kept[239]) == ("10:10:45", "10:14:44")
}

test "the blanks are unknown if the next word comes later" {
  expect tally(open_saved([reach_with_a_stop(601)], is_vouched: true))
    == "Kept: 839 (93%), Under engine: 46 (5%)"
}

test "an engine runs between its sentences in NMEA too" {
  seconds = List.filled_by(601, it => {
    rmc(ten_o_clock + it) + reach_sentences + every_two_minutes(it, "$ERRPM,E,1,1800,,A\n")
  })

  expect tally(open_saved([seconds.join("")], is_vouched: true))
    == "Kept: 0 (0%), Under engine: 600 (100%)"
}

test "a log of nothing but the engine counts against another that says it was off" {
  tab = open_saved([reach(901, "rpm", _ => "0")])
  paste_log(tab, "{header}{ten_o_clock},,,,,1800\n{ten_o_clock + 600},,,,,0\n")
  expect tally(tab) == "Kept: 240 (27%), Under engine: 645 (72%)"
}

test "the navigator is only asked to vouch for the blanks that are unknown" {
  tab = open_saved([reach_with_a_stop(600)])
  go_to(tab, "Log")
  expect tab.has_text(css(".question"), "The engine isn't logged for 300 readings.")
}
