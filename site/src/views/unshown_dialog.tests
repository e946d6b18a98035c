import test_tabs { BrowserTab, css, open_tab }
import ../figures
import ../rules/builders
import ../steps {
  add_unshown, dialog_alert, fill_unshown, open_figure, saved_figure, toolbar, working,
}

with test_tabs

fn total(tab: BrowserTab) -> Text { tab.texts(css(".total p")).join(" ") }

test "the form shows what the total would be, with what's there already, and saves nothing yet" {
  tab = open_figure(figures.finished())
  tab.click("Add as not shown: SD-455")
  expect tab.value(css("#unshown-number")) == "SD-455"
  expect total(tab) == "The total of SD-455 would be 1. Engineering lists 6."
  tab.type("Group", "Row unit")
  expect total(tab) == "The total of SD-455 would be 6. Engineering also lists 6."
  tab.click("Cancel")
  fill_unshown(tab, "2", "sd-446", "Shim stack")
  expect total(tab) == "The total of SD-446 would be 78. Engineering lists 8."
  tab.type(css("#unshown-number"), "DC-1")
  expect total(tab) == "The total of DC-1 would be 72. Engineering doesn't list this number."
  expect tab.is_disabled("Undo")
}

test "the number can be found by its description, and the new piece is selected" {
  tab = open_tab("/")
  tab.click("Add a part not shown")
  expect tab.is_focused("Part number")
  tab.type("Part number", "chain")
  tab.press("enter")
  tab.click("Save the part")
  expect tab.value("Part number") == "SD-455" and working(tab) == "1 not shown = 1"
}

test "the form tells apart groups that have one name" {
  var figure = figures.finished()
  figure.apply(:repeat_piece(toolbar, "Repeated set", 3))
  tab = open_figure(figure)
  add_unshown(tab, "1", "A", "Repeated set (× 6, in Opener blade kit, with Rivet HW-0406)")
  expect working(tab) == "1 not shown × 6 × 2 × 6 rows = 72"
  add_unshown(tab, "1", "B", "Repeated set (× 3, in no group, with Toolbar FR-100)")
  expect working(tab) == "1 not shown × 3 = 3"
}

test "a bad count, no number and a kit's number are refused with the reason, and change nothing" {
  tab = open_figure(figures.finished())
  for (count, number, reason) in [
    ("0", "SD-455", times_advice),
    ("1000", "SD-455", times_advice),
    ("1.5", "SD-455", times_advice),
    ("1", "", number_advice),
    ("1", "SD 455", number_advice),
    ("1", "KT-430", "KT-430 can't be the number of both a kit and a single piece."),
  ] {
    add_unshown(tab, count, number, "Row unit")
    expect dialog_alert(tab) == reason and not total(tab).contains("would be")
    tab.click("Cancel")
  }

  expect saved_figure(tab) == figures.finished() and tab.is_disabled("Undo")
}

test "the 100th unshown piece is added, and a 101st is refused" {
  set_time_limit(120s)
  var figure = figures.finished()
  for i in 1..100 { figure.apply(:add_unshown(builders.part("U{i}"), 1, none)) }
  tab = open_figure(figure)
  add_unshown(tab, "999", "U100", "No group")
  expect working(tab) == "999 not shown = 999"
  add_unshown(tab, "1", "U101", "No group")
  expect dialog_alert(tab) == "A job can have at most 100 pieces that aren't shown."
}
