import test_tabs { BrowserTab, css, open_tab, role }
import ../figures
import ../rules/builders
import ../rules/catalog
import ../sample
import ../steps {
  brush, click_breadcrumb, dialog_alert, lit_callouts, make_kit, move_to, open_figure, panel_alert,
  remarks, repeat_selection, rim, rivet, saved_figure, seal, select, select_group, selected, tire,
  toasts, toolbar, working,
}

with test_tabs

test "a repeat within a repeat multiplies, and follows the number of rows" {
  tab = open_tab("/")
  select(tab, [rivet])
  expect working(tab) == "1 drawn × 2 × 6 rows = 12" and tab.is_visible("Engineering lists 72.")
  repeat_selection(tab, "6")
  expect tab.is_visible("1 piece, used 6 times.")
  select(tab, [rivet])
  expect working(tab) == "1 drawn × 6 × 2 × 6 rows = 72"
  expect tab.is_visible("Engineering also lists 72.")
  tab.type("Rows", "16")
  expect working(tab) == "1 drawn × 6 × 2 × 16 rows = 192"
  expect tab.texts(css(".tag")) == ["× 2", "× 16 rows", "× 2", "× 2", "× 2", "× 3", "× 6", "× 2"]
}

// The catalog's rows for the meter wear kit and its brush.
fn wear_kit_rows(tab: BrowserTab) -> List<Text> {
  tab.click("Catalog page")
  rows = tab.texts(css("tbody tr", showing: "KT-430")).filter(text => not text.contains("SD-434"))
  tab.click(role(:tab, "Drawing"))
  rows
}

test "repeating a kit's only piece repeats the piece, and repeating the kit repeats the kit" {
  set_time_limit(120s)
  tab = open_tab("/")
  steps.click_piece(tab, brush)
  repeat_selection(tab, "2")
  expect wear_kit_rows(tab) == [
    "15 KT-430 Meter wear kit Includes ref 16 (×2). 6",
    "16 [SD-436] Meter brush Not sold alone. In kit 15 (KT-430). 12",
  ]

  tab.click("Undo")
  if each("balloon", "tree") == "balloon" {
    tab.click(css(".balloon", text: "15"))
  } else {
    tab.click("Groups")
    tab.click(css("[role=treeitem]", showing: "Meter wear kit"))
  }

  repeat_selection(tab, "2")
  expect wear_kit_rows(tab) == [
    "15 KT-430 Meter wear kit Includes ref 16. 12",
    "16 [SD-436] Meter brush Not sold alone. In kit 15 (KT-430). 12",
  ]
}

test "repeating a selected group doesn't repeat the kit that holds only it" {
  set_time_limit(120s)
  tab = open_tab("/")
  steps.click_piece(tab, brush)
  repeat_selection(tab, "2")
  repeat_selection(tab, "3")
  expect wear_kit_rows(tab) == [
    "15 KT-430 Meter wear kit Includes ref 16 (×6). 6",
    "16 [SD-436] Meter brush Not sold alone. In kit 15 (KT-430). 36",
  ]
}

type Holder = nothing | kit | repeat

test "repeating one piece multiplies that piece and no other part, whatever holds only it" {
  set_time_limit(240s)
  var figure = sample.half_done()
  for depth, holder in [each(Holder.all), each(Holder.all)] {
    match holder {
      :nothing => {}
      :kit => figure.apply(:add_group([rivet], "Bag", :kit(builders.part("BAG-{depth}"))))
      :repeat => figure.apply(:add_group([rivet], "Set", :repeated(5)))
    }
  }

  tab = open_figure(figure)
  select(tab, [rivet])
  repeat_selection(tab, "3")
  expect catalog.lines(saved_figure(tab), Map())
    == catalog.lines(figure, Map()).map(line => catalog.Line {
      ..line,
      quantity: line.quantity.mul_int(if line.part == "HW-0406" { 3 } else { 1 }),
    })
}

test "a kit that's made of a kit's only piece goes around that kit" {
  tab = open_tab("/")
  select(tab, [brush])
  make_kit(tab, "KT-431")
  expect remarks(tab) == "Includes refs 15, 16."
}

test "a new kit gets a balloon, and its pieces point to it until it's ungrouped" {
  tab = open_tab("/")
  select(tab, [tire, rim])
  tab.click("Kit")
  expect tab.is_focused("Kit's part number")
  tab.type("Kit's part number", "kt-612")
  tab.type("Name (optional)", "Wheel kit")
  tab.click("Save the group")
  expect lit_callouts(tab) == ["38", "31", "32"] and remarks(tab) == "Includes refs 31, 32."
  expect working(tab) == "1 drawn × 2 × 6 rows = 12"
  select(tab, [rim])
  expect remarks(tab) == "Not sold alone. In kit 38 (KT-612)."
  click_breadcrumb(tab, "Wheel kit")
  tab.click("Ungroup")
  expect lit_callouts(tab) == ["31", "32"]
  select(tab, [rim])
  expect remarks(tab) == ""
}

test "a piece can be moved into a kit, and out of every group" {
  tab = open_tab("/")
  select(tab, [seal])
  move_to(tab, "Meter wear kit")
  expect tab.texts(css(".breadcrumbs button")) == ["Row unit", "Meter wear kit"]
  move_to(tab, "No group")
  expect working(tab) == "1 drawn = 1"
}

test "Move to tells apart groups that have one name" {
  tab = open_tab("/")
  for (id, times) in [(rivet, "6"), (toolbar, "3")] {
    select(tab, [id])
    repeat_selection(tab, times)
  }

  select(tab, [seal])
  move_to(tab, "Repeated set (× 6, in Opener blade kit, with Rivet HW-0406)")
  expect working(tab) == "1 drawn × 6 × 2 × 6 rows = 72"
  move_to(tab, "Repeated set (× 3, in no group, with Toolbar FR-100)")
  expect working(tab) == "1 drawn × 3 = 3"
}

test "a long label in Move to isn't cut off on a phone" {
  set_time_limit(120s)
  var figure = sample.half_done()
  figure.apply(:repeat_piece(25, "Gauge wheel, each side", 2))
  tab = open_figure(figure)
  tab.resize(390, 800)
  select(tab, [seal])
  tab.click("Move to")
  expect tab.count(css("[role=menuitem]", showing: "Gauge wheel, each side (")) == 2
  expect not tab.overflows_horizontally(css("[role=menu]"))
}

test "moving many pieces keeps the groups among them whole" {
  tab = open_tab("/")
  tab.press("a")
  move_to(tab, "Row unit")
  expect tab.count(css(".halo")) == 9
  select(tab, [1])
  expect working(tab) == "1 drawn × 2 × 6 rows = 12"
}

test "a group can be changed, and a canceled change is forgotten" {
  tab = open_tab("/")
  select_group(tab, tire, "Gauge wheel, each side")
  expect selected(tab) == 4
  tab.click("Change")
  tab.type("How many times", "9")
  tab.click("Cancel")
  tab.click("Change")
  expect tab.value("How many times") == "2"
  tab.type("How many times", "3")
  tab.click("Save the group")
  select(tab, [33])
  expect working(tab) == "1 drawn × 3 × 6 rows + 2 drawn × 6 rows = 30"
}

test "a group that makes no sense is refused, with the reason" {
  tab = open_tab("/")
  select(tab, [toolbar, tire])
  repeat_selection(tab, "0")
  expect tab.is_visible("Enter a whole number from 1 to 999.")
  tab.type("How many times", "2")
  tab.click("Save the group")
  expect tab.is_visible("That takes only part of “Row unit”. Select all of it, or stay inside it.")
  tab.click("Cancel")
  select(tab, [tire])
  tab.click("Every row")
  tab.click("Save the group")
  expect dialog_alert(tab).contains("the rows would be counted twice")
  expect tab.count(css(".halo")) == 9
}

test "a move that would count the rows twice is refused by a toast, and not in the panel" {
  tab = open_figure(figures.finished())
  select(tab, [toolbar])
  tab.click("Every row")
  tab.type("Name (optional)", "Bars")
  tab.click("Save the group")
  move_to(tab, "Row unit")
  expect toasts(tab) == ["“Bars” would be inside “Row unit”, so the rows would be counted twice."]
  expect panel_alert(tab) == ""
}
