// A kit can't be put inside one of its own number, though a job that was saved so still opens.
import test_tabs { css, open_tab, role }
import ../steps {
  assign, brush, dialog_alert, lid, make_kit, move_to, row, save_kit, seal, select, tally,
}

with test_tabs

const in_itself = "KT-430 can't go inside a kit of its own number. "
  + "“Move to” adds pieces to a kit that's there."

test "a kit can't be made around one of its own number, or be given that number later" {
  set_time_limit(120s)
  tab = open_tab("/")
  select(tab, [seal, brush])
  make_kit(tab, "KT-430")
  expect dialog_alert(tab) == in_itself
  expect tab.count(css(".halo")) == 9 and tab.is_visible("Disagreements (9)")
  save_kit(tab, "KT-431")
  expect tab.count(css(".halo")) == 10
  tab.click("Change")
  save_kit(tab, "KT-430")
  expect dialog_alert(tab) == in_itself
  tab.click("Cancel")
  expect tab.is_visible("2 pieces, sold together as KT-431.")
}

test "a second kit of one number can stand beside the first, but can't be moved into it" {
  set_time_limit(120s)
  tab = open_tab("/")
  select(tab, [seal])
  tab.click("Kit")
  tab.type("Name (optional)", "Seal kit")
  save_kit(tab, "KT-430")
  move_to(tab, "Meter wear kit")
  expect tab.is_visible(in_itself) and tab.texts(css(".breadcrumbs button")) == ["Row unit"]
}

// The page saved this when it still let the seal and the brush be made KT-430.
const job_with_kit_in_itself: Str = embed "job_with_kit_in_itself.json"

test "a job that was saved with a kit in itself opens as a draft, and can be worked on and mended" {
  set_time_limit(120s)
  tab = open_tab("/")
  steps.reopen(tab, job_with_kit_in_itself, each(steps.KeptIn.all))
  expect tab.count(css(".halo")) == 10
  expect tab.is_visible("Two kits on the drawing have this number, but hold different parts.")
  select(tab, [lid])
  assign(tab, "SD-412")
  expect tally(tab) == "45 of 48 pieces numbered"
  tab.click("Catalog page")
  expect tab.count(css(".draft")) == 1

  tab.click(role(:tab, "Drawing"))
  select(tab, [brush])
  tab.click(css(".breadcrumbs button:last-child"))
  expect tab.is_visible("1 piece, sold together as KT-430.")
  tab.click("Ungroup")
  tab.click("Catalog page")
  expect row(tab, "Meter wear kit") == "15 KT-430 Meter wear kit Includes refs 14, 16. 6"
}
