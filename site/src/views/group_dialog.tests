import test_tabs { css, open_tab, role }
import ../figures
import ../steps {
  assign, brush, dialog_alert, download, lid, make_kit, move_to, open_figure, repeat_selection, row,
  save_kit, seal, select, select_group, selected, shim, tally, toolbar,
}

with test_tabs

test "a repeat that's changed to a kit gets a line, and its piece is no longer sold alone" {
  set_time_limit(120s)
  tab = open_figure(figures.finished())
  select_group(tab, shim, "Shim stack")
  tab.click("Change")
  tab.click("A kit")
  save_kit(tab, "KT-520")
  lines = download(tab).lines()
  expect lines[23] == "23,OP-520,Shim,12,No,Not sold alone. In kit 41 (KT-520)."
  expect lines[41] == "41,KT-520,Shim stack,12,Yes,Includes ref 23."
}

test "a kit that's changed to a repeat loses its line, and its pieces keep their refs" {
  set_time_limit(120s)
  tab = open_figure(figures.finished())
  select_group(tab, brush, "Meter wear kit")
  tab.click("Change")
  tab.click("Repeated several times")
  tab.type("How many times", "3")
  tab.type("Name (optional)", "")
  tab.click("Save the group")
  expect tab.texts(css(".inspector h2")) == ["Repeated set"] and tab.is_visible("Disagreements (7)")
  expect download(tab).lines().filter(line => line.contains("KT-430")) == [
    "14,SD-434,Meter seal,18,No,Not sold alone. In kit KT-430.",
    "16,SD-436,Meter brush,18,No,Not sold alone. In kit KT-430.",
  ]
}

test "a kit that's made again with no name takes engineering's, and has its old line" {
  set_time_limit(120s)
  tab = open_figure(figures.finished())
  balloon = css(".balloon", text: "15")
  tab.key_down("shift")
  tab.click(balloon)
  expect tab.texts(css(".inspector h2")) == ["2 pieces"]
  tab.click(balloon)
  expect selected(tab) == 0
  tab.key_up("shift")
  tab.click(balloon)
  expect tab.texts(css(".inspector h2")) == ["Meter wear kit"]

  tab.click("Ungroup")
  make_kit(tab, "KT-430")
  expect tab.texts(css(".inspector h2")) == ["Meter wear kit"]
  expect download(tab).lines()[15] == `15,KT-430,Meter wear kit,6,Yes,"Includes refs 14, 16."`
}

test "the 40th group is made, and a 41st is refused in the form" {
  set_time_limit(240s)
  tab = open_figure(figures.finished())
  select(tab, [toolbar])
  for _ in 0..30 {
    repeat_selection(tab, "1")
    expect tab.count(css("dialog")) == 0
  }

  repeat_selection(tab, "1")
  expect dialog_alert(tab) == "A drawing can have at most 40 groups."
}

const in_itself = "KT-430 can't go inside a kit of its own number. "
  + "“Move to” adds pieces to a kit that's there."

test "a kit can't be made around one of its own number, or be given that number later" {
  set_time_limit(120s)
  tab = open_tab("/")
  select(tab, [seal, brush])
  make_kit(tab, "KT-430")
  expect dialog_alert(tab) == in_itself
  expect tab.count(css(".halo")) == 9 and tab.is_visible("Disagreements (9)")
  save_kit(tab, "KT-431")
  expect tab.count(css(".halo")) == 10
  tab.click("Change")
  save_kit(tab, "KT-430")
  expect dialog_alert(tab) == in_itself
  tab.click("Cancel")
  expect tab.is_visible("2 pieces, sold together as KT-431.")
}

test "a second kit of one number can stand beside the first, but can't be moved into it" {
  set_time_limit(120s)
  tab = open_tab("/")
  select(tab, [seal])
  tab.click("Kit")
  tab.type("Name (optional)", "Seal kit")
  save_kit(tab, "KT-430")
  move_to(tab, "Meter wear kit")
  expect tab.is_visible(in_itself) and tab.texts(css(".breadcrumbs button")) == ["Row unit"]
}

// The page saved this when it still let the seal and the brush be made KT-430.
const job_with_kit_in_itself: Str = embed "job_with_kit_in_itself.json"

test "a job that was saved with a kit in itself opens as a draft, and can be worked on and mended" {
  set_time_limit(120s)
  tab = open_tab("/")
  steps.reopen(tab, job_with_kit_in_itself, each(steps.KeptIn.all))
  expect tab.count(css(".halo")) == 10
  expect tab.is_visible("Two kits on the drawing have this number, but hold different parts.")
  select(tab, [lid])
  assign(tab, "SD-412")
  expect tally(tab) == "45 of 48 pieces numbered"
  tab.click("Catalog page")
  expect tab.count(css(".draft")) == 1

  tab.click(role(:tab, "Drawing"))
  select(tab, [brush])
  tab.click(css(".breadcrumbs button:last-child"))
  expect tab.is_visible("1 piece, sold together as KT-430.")
  tab.click("Ungroup")
  tab.click("Catalog page")
  expect row(tab, "Meter wear kit") == "15 KT-430 Meter wear kit Includes refs 14, 16. 6"
}
