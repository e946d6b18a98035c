// README.md's example, step by step.
import test_tabs { css, open_tab }
import ./steps { add_unshown, download, move_to, renumber, repeat_selection, tally }

with test_tabs

test "the README's example takes a first visit to a catalog that isn't a draft" {
  set_time_limit(120s)
  tab = open_tab("/")
  expect tally(tab) == "44 of 48 pieces numbered" and tab.is_visible("Disagreements (9)")
  for guess in ["SD-412, Hopper lid", "WH-652, Closing wheel", "RC-712, Row cleaner wheel"] {
    tab.click("Select the next")
    tab.click("Use {guess}")
  }

  tab.click("Change it to HW-1025")

  tab.click("SD-434 Meter seal")
  move_to(tab, "Meter wear kit")

  tab.click("HW-0406 Rivet, 1/4 in")
  repeat_selection(tab, "6")

  tab.click("Add as not shown: SD-455")
  tab.type("Group", "Row unit")
  tab.click("Save the part")

  add_unshown(tab, "2", "SD-446", "No group")
  expect tab.is_visible("The drawing and the parts list agree.")

  renumber(tab)
  lines = download(tab).lines()
  expect tab.downloads()[0].name == "catalog-page.csv" and lines.size == 1 + 41
  expect [0, 2, 9, 12, 13, 41].map(at => lines[at]) == [
    "Ref,Part number,Description,Quantity,Sold alone,Remarks",
    `2,FR-100,"Toolbar, 7 in square",1,Yes,`,
    "9,SD-446,Knob,8,Yes,Quantity includes 2 not shown.",
    "12,SD-436,Meter brush,6,No,Not sold alone. In kit 13 (KT-430).",
    `13,KT-430,Meter wear kit,6,Yes,"Includes refs 12, 14."`,
    `41,SD-455,"Drive chain, 64 link",6,Yes,Not shown.`,
  ]
}
