// What becomes of keys that are pressed once the page has put the cursor in a field.
import test_tabs { BrowserTab, css }
import ./figures
import ./sample
import ./steps { brush, click_breadcrumb, lid, open_figure, rivet, row, select, select_group }

with test_tabs

// Unlike `type`, this doesn't clear the field first.
fn press_keys(tab: BrowserTab, keys: Str) {
  for key in keys.chars { tab.press("{key}") }
}

test "a count or a kit's number that's typed without a click replaces the old one" {
  set_time_limit(120s)
  tab = open_figure(figures.finished())
  select(tab, [lid])
  tab.click("Repeat")
  press_keys(tab, "6")
  tab.press("enter")
  select(tab, [lid])
  expect steps.working(tab) == "1 drawn × 6 × 6 rows = 36"

  tab.click("Add as not shown: SD-455")
  press_keys(tab, "6")
  expect tab.value("Count in one copy of its group") == "6"
  tab.click("Cancel")

  select_group(tab, brush, "Meter wear kit")
  tab.click("Change")
  press_keys(tab, "KT-431")
  expect tab.value("Kit's part number") == "KT-431"
}

test "a number that's typed after “p” replaces the piece's old one" {
  set_time_limit(120s)
  tab = open_figure(sample.half_done())
  select(tab, [10])
  press_keys(tab, "pHW-1025")
  tab.press("enter")
  expect tab.attribute(css("#piece-10"), "aria-label") == "Pivot bolt, HW-1025"
  tab.click("Catalog page")
  expect row(tab, "HW-1025").ends_with(" 12") and row(tab, "HW-1052").ends_with(" 12")
}

type Selected = piece | kit | repeat | row_unit

test "whichever control puts the cursor in a field, the field then holds just what's typed" {
  set_time_limit(240s)
  tab = open_figure(figures.finished())
  var controls: List<Text> = [
    "Every row",
    "Repeat",
    "Kit",
    "Add a part not shown",
    "Add as not shown: SD-455",
  ]
  selected = each(Selected.all)
  select(tab, [rivet])
  match selected {
    :piece => {}
    :kit => click_breadcrumb(tab, "Opener blade kit")
    :repeat => click_breadcrumb(tab, "Repeated set")
    :row_unit => click_breadcrumb(tab, "Row unit")
  }

  controls.push(if selected == :piece { "p" } else { "Change" })
  for control in controls {
    if control == "p" { tab.press(control) } else { tab.click(control) }
    press_keys(tab, "71")
    expect (control, tab.value(css("input:focus"))) == (control, "71")
    if control != "p" { tab.click("Cancel") }
  }
}

test "a field that's clicked keeps its value, and so does the parts list's text" {
  set_time_limit(120s)
  tab = open_figure(figures.finished())
  select(tab, [lid])
  tab.press("p")
  tab.click("Callout")
  tab.click("Part number")
  press_keys(tab, "A")
  expect tab.value("Part number") == "SD-412A"
  tab.press("escape")
  steps.open_list_form(tab)
  press_keys(tab, "§")
  expect tab.value("Parts list text").cut_text("§") is (before, some(after))
    and before + after == sample.parts_csv
}
