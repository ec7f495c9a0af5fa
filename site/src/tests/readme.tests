import test_tabs { open_tab }
import ./fixtures { go_to, paste_log, set_least_readings, verdicts }

with test_tabs

const readme: Str = embed "../../../README.md"

test "README.md's example gives the target that it says" {
  (_, rest) = readme.cut_text("```csv\n")
  log = (rest else panic("README.md has an example")).cut_text("```").0
  tab = open_tab("/")
  tab.click("Use my own log")
  paste_log(tab, log)
  go_to(tab, "Targets")
  set_least_readings(tab, 5)
  expect tab.is_visible("90° in 8 kn: 6.10 kn from 5 readings")
  expect verdicts(tab) == ["Kept: 5 (45%)", "Near a gap: 6 (55%)"]
}
