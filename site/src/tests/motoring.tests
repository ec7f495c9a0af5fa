// Logs that only report the engine now and then.
import test_tabs { css }
import ./fixtures {
  go_to, header, log_of, open_saved, paste_log, reach_sentences, rmc, ten_o_clock, times_of,
  usual_row, verdicts,
}

with test_tabs

fn every_two_minutes(second: Int, word: Str) -> Text {
  if second % 120 == 0 { word } else { "" }
}

test "the blanks between reports of motoring are motoring, whatever is vouched for" {
  tab = open_saved(
    [log_of(it => "6,10,53.1,90,{every_two_minutes(it, "1800")}", rows: 601)],
    is_vouched: each(false, true),
  )
  expect verdicts(tab)[..2] == ["Kept: 0 (0%)", "Under engine: 601 (100%)"]
}

test "one engine's word doesn't stop another" {
  text = log_of(
    it => "6,10,53.1,90,{every_two_minutes(it, "1800")},{every_two_minutes(it - 1, "0")}",
    names: "time,bsp,aws,awa,hdg,port rpm,stbd rpm",
    rows: 601,
  )
  expect verdicts(open_saved([text], is_vouched: each(false, true)))[..2]
    == ["Kept: 0 (0%)", "Under engine: 601 (100%)"]
}

// Fifteen minutes, in which the engine only speaks twice.
fn reach_with_a_stop(stop: Int) -> Text {
  log_of(
    it => "6,10,53.1,90,{if it == 0 { "1800" } else if it == stop { "0" } else { "" }}",
    rows: 901,
  )
}

test "an engine runs until its next word, if that comes within ten minutes" {
  tab = open_saved([reach_with_a_stop(600)], is_vouched: true)
  expect verdicts(tab)[..2] == ["Kept: 240 (27%)", "Under engine: 645 (72%)"]
  kept = times_of(tab, "kept")
  expect (kept[0], kept[239]) == ("10:10:45", "10:14:44")
}

test "the blanks are unknown if the next word comes later" {
  expect verdicts(open_saved([reach_with_a_stop(601)], is_vouched: true))[..2]
    == ["Kept: 839 (93%)", "Under engine: 46 (5%)"]
}

test "an engine runs between its sentences in NMEA too" {
  seconds = List.filled_by(601, it => {
    rmc(ten_o_clock + it) + reach_sentences + every_two_minutes(it, "$ERRPM,E,1,1800,,A\n")
  })

  expect verdicts(open_saved([seconds.join("")], is_vouched: true))[..2]
    == ["Kept: 0 (0%)", "Under engine: 600 (100%)"]
}

test "a log of nothing but the engine counts against another that says it was off" {
  tab = open_saved([log_of(_ => usual_row, rows: 901)])
  paste_log(tab, "{header}{ten_o_clock},,,,,1800\n{ten_o_clock + 600},,,,,0\n")
  expect verdicts(tab)[..2] == ["Kept: 240 (27%)", "Under engine: 645 (72%)"]
}

test "the navigator is only asked to vouch for the blanks that are unknown" {
  tab = open_saved([reach_with_a_stop(600)])
  go_to(tab, "Log")
  expect tab.has_text(css(".question"), "The engine isn't logged for 300 readings.")
}
