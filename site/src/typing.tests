// What becomes of keys that are pressed once the page has put the cursor in a field.
import test_tabs { BrowserTab, css }
import ./figures
import ./sample
import ./steps { brush, lid, open_figure, row, select }

with test_tabs

// Unlike `type`, this doesn't clear the field first.
fn press_keys(tab: BrowserTab, keys: Str) {
  for key in keys.chars { tab.press("{key}") }
}

test "a count or a kit's number that's typed without a click replaces the old one" {
  set_time_limit(120s)
  tab = open_figure(figures.finished())
  select(tab, [lid])
  tab.click("Repeat")
  press_keys(tab, "6")
  tab.press("enter")
  select(tab, [lid])
  expect steps.working(tab) == "1 drawn × 6 × 6 rows = 36"

  tab.click("Add as not shown: SD-455")
  press_keys(tab, "6")
  expect tab.value("Count in one copy of its group") == "6"
  tab.click("Cancel")

  select(tab, [brush])
  tab.click(css(".breadcrumbs button", text: "Meter wear kit"))
  tab.click("Change")
  press_keys(tab, "KT-431")
  expect tab.value("Kit's part number") == "KT-431"
}

test "a number that's typed after “p” replaces the piece's old one" {
  set_time_limit(120s)
  tab = open_figure(sample.half_done())
  select(tab, [10])
  press_keys(tab, "pHW-1025")
  tab.press("enter")
  expect tab.attribute(css("#piece-10"), "aria-label") == "Pivot bolt, HW-1025"
  tab.click("Catalog page")
  expect row(tab, "HW-1025").ends_with(" 12") and row(tab, "HW-1052").ends_with(" 12")
}
