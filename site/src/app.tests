import test_tabs { css, open_tab }

with test_tabs

test "the page opens on a sample's table, in which every cell has a mark" {
  tab = open_tab("/")
  marked = [".cell.measured", ".cell.old", ".cell.blank"].map(it => tab.count(css(it)))
  expect marked.all(count => count > 0) and marked.sum() == 77
  tab.type("Fewest readings", "100000")
  tab.press("enter")
  expect tab.count(css(".cell.old")) == 70 and tab.count(css(".cell.blank")) == 7
}

test "the diagram follows the wind that's picked, and has a point for each target" {
  tab = open_tab("/")
  tab.click("16 kn")
  expect tab.attribute(css(".rose"), "aria-label")
    == some("Polar diagram of the targets, with 16 knots picked out")
  expect tab.count(css(".curve circle")) == tab.count(css(".cell.measured, .cell.old"))
  expect tab.count(css(".curve circle.old")) == tab.count(css(".cell.old"))
}
