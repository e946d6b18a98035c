import test_tabs { css, open_tab }
import ../steps { select, selected, working }

with test_tabs

test "the tree selects a group, and moves a piece out of it" {
  tab = open_tab("/")
  tab.click("Groups")
  tab.click(css("[role=treeitem]", showing: "Toolbar ends"))
  expect selected(tab) == 1 and tab.is_visible("1 piece, used 2 times.")
  select(tab, [1])
  expect working(tab) == "1 drawn × 2 = 2"
  tab.press_in(css("[role=tree]"), "alt+shift+left")
  expect working(tab) == "1 drawn = 1"
  expect tab.count(css("[role=treeitem]", showing: "Toolbar ends")) == 0
}

test "the tree shows each row's number or repeat, and moves a group into another" {
  tab = open_tab("/")
  tab.click("Groups")
  expect tab.texts(css("[role=treeitem]"))[..3]
    == ["Toolbar FR-100", "Toolbar ends × 2", "Row unit × 6 rows"]
  tab.click(css("[role=treeitem]", showing: "Row unit"))
  tab.press_in(css("[role=tree]"), "alt+shift+right")
  select(tab, [14])
  expect working(tab) == "1 drawn × 6 rows × 2 = 12"
}
