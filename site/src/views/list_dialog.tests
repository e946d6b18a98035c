// What becomes of the sample job when it's given a list as engineering writes them.
import test_tabs { BrowserTab, css, open_tab }
import ../steps { row, use_list }

with test_tabs

fn open_with(lines: [Str]) -> BrowserTab {
  tab = open_tab("/")
  use_list(tab, lines.join("\n"))
  tab
}

fn expect_seal_only_in_its_kit(tab: BrowserTab) {
  tab.click("Parts list")
  expect row(tab, "SD-434")
    == "SD-434 14 Meter seal 6 6 Disagrees Engineering sells it only in KT-430, but it's drawn outside any kit."
  tab.click("Catalog page")
  expect row(tab, "SD-434") == "14 [SD-434] Meter seal Not sold alone. In kit 15 (KT-430). 6"
}

fn expect_refused(tab: BrowserTab, reason: Str) {
  expect tab.texts(css("dialog [role=alert]")) == [reason]
  tab.click("Cancel")
  tab.click(css("[role=tab]", text: "Drawing"))
  expect tab.is_visible("Disagreements (9)") and tab.is_disabled("Undo")
}

test "another column about kits doesn't hide “Sold only in kit”" {
  (heading, cell) = each(("Kit notes", ""), ("Qty per kit", "1"))
  expect_seal_only_in_its_kit(open_with([
    "Part number,Description,Quantity,{heading},Sold only in kit",
    "SD-434,Meter seal,6,{cell},KT-430",
    "KT-430,Meter wear kit,6,,",
  ]))
}

test "a column that only mentions kits isn't taken for the kit column" {
  tab = open_with([
    "Part number,Description,Quantity,Qty per kit",
    "SD-434,Meter seal,6,1",
    "KT-430,Meter wear kit,6,",
  ])
  expect_refused(
    tab,
    "It's unclear whether “Qty per kit” says which kit a part is sold in. Rename it “Sold only in kit” or remove it.",
  )
}

test "a column of line numbers doesn't hide “Part number”" {
  tab = open_with([
    "Number,Part number,Description,Quantity",
    "1,FR-100,Main toolbar,1",
    "2,FR-104,End cap,2",
  ])
  expect row(tab, "FR-100") == "FR-100 1 Main toolbar 1 1 Agrees"
  expect row(tab, "FR-104") == "FR-104 2 End cap 2 2 Agrees"
  expect tab.is_visible("2 of 37 parts in agreement")
  tab.click("Catalog page")
  expect row(tab, "FR-100") == "1 FR-100 Main toolbar 1"
}

test "two columns that could each be the part number are refused" {
  tab = open_with([
    "Number,Part,Description,Quantity",
    "1,FR-100,Main toolbar,1",
    "2,FR-104,End cap,2",
  ])
  expect_refused(
    tab,
    "“Number” and “Part” could each be the “Part number” column. Keep one, and rename or remove the rest.",
  )
}
