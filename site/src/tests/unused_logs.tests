// Logs that the table has to be made without.
import test_tabs { wait }
import ./fixtures {
  fetch, go_to, header, log_of, open_saved, open_with, paste_log, reach_sentences, ten_o_clock,
  usual_row, warnings,
}

with test_tabs

const consequence =
  "The table is made without its readings, and may be missing its record of the engine."

test "a log that gives no readings is warned of until it's removed, and holds nothing up" {
  tab = open_with(log_of(_ => usual_row))
  paste_log(tab, header + "noon,6,10,53.1,90,1800")
  expect warnings(tab) == ["Paste 2 gives no readings. {consequence}"]
  expect tab.is_visible("90° in 8 kn: 6.00 kn from 238 readings")
  for file in ["table", "polar", "readings"] { _ = fetch(tab, file) }
  expect tab.downloads().map(it => it.name) == ["targets.csv", "polar.txt", "readings.csv"]
  go_to(tab, "Log")
  tab.click("Remove Paste 2")
  tab.click("Remove")
  wait(1s)
  expect warnings(tab).is_empty()
}

type Kind = good | partly_read | lost | only_a_header | only_the_engine | no_clock

fn Kind.text(self) -> Text? {
  match self {
    :good => log_of(_ => usual_row, rows: 3)
    :partly_read => log_of(_ => usual_row, rows: 1) + "garbage\n"
    :lost => none
    :only_a_header => header
    :only_the_engine => "{header}{ten_o_clock},,,,,1800\n"
    :no_clock => reach_sentences
  }
}

test "of any two logs, just those that are lost or give no readings are named" {
  kinds = [each(Kind.all), each(Kind.all)]
  var expected = List<Text>()
  for at, kind in kinds {
    match kind {
      :good | :partly_read => {}
      :lost => expected.push("This browser can't find Day {at}. {consequence}")
      else => expected.push("Day {at} gives no readings. {consequence}")
    }
  }

  expect warnings(open_saved(kinds.map(it => it.text()))) == expected
}

test "the sample's table has no warning about the navigator's logs" {
  tab = open_saved([none])
  expect warnings(tab).size == 1
  tab.click("See the sample")
  expect warnings(tab).is_empty()
}
