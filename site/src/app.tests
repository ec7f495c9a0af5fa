import test_tabs { css, open_tab }

with test_tabs

test "the page opens on a sample's table, in which every cell has a mark" {
  tab = open_tab("/")
  marked = [".cell.measured", ".cell.old", ".cell.blank"].map(it => tab.count(css(it)))
  expect marked.all(count => count > 0) and marked.sum() == 77
  tab.type("Fewest readings", "100000")
  tab.press("enter")
  expect tab.count(css(".cell.old")) == 70 and tab.count(css(".cell.blank")) == 7
}
