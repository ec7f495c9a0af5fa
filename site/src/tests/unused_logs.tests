// Logs that the table has to be made without.
import test_tabs { css, open_tab, wait }
import ./fixtures { go_to, header, open_with, paste_log, reach, warnings }

with test_tabs

const consequence =
  "The table is made without its readings, and may be missing its record of the engine."

test "a log that gives no readings is warned of until it's removed, and holds nothing up" {
  tab = open_with(reach(300, "rpm", _ => "0"))
  paste_log(tab, header + "noon,6,10,53.1,90,1800")
  expect warnings(tab) == ["Paste 2 gives no readings. {consequence}"]
  expect tab.is_visible("90° in 8 kn: 6.00 kn from 238 readings")
  go_to(tab, "Export")
  for file in ["table", "polar", "readings"] {
    tab.click("Download the {file}")
    wait(1s)
  }

  expect tab.downloads().map(it => it.name) == ["targets.csv", "polar.txt", "readings.csv"]
  go_to(tab, "Log")
  tab.click("Remove Paste 2")
  tab.click("Remove")
  wait(1s)
  expect warnings(tab).is_empty()
}
