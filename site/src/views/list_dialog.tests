// What becomes of the sample job when it's given a list as engineering writes them.
import test_tabs { BrowserTab, css, open_tab, role }
import ../figures
import ../sample
import ../steps { dialog_alert, open_figure, open_list_form, row, tally, use_list }

with test_tabs

fn open_with(lines: [Str]) -> BrowserTab {
  tab = open_tab("/")
  use_list(tab, lines.join("\n"))
  tab
}

fn expect_seal_only_in_its_kit(tab: BrowserTab) {
  tab.click("Parts list")
  expect row(tab, "SD-434")
    == "SD-434 14 Meter seal 6 6 Disagrees Engineering sells it only in KT-430, but it's drawn outside any kit."
  tab.click("Catalog page")
  expect row(tab, "SD-434") == "14 [SD-434] Meter seal Not sold alone. In kit 15 (KT-430). 6"
}

fn expect_refused(tab: BrowserTab, reason: Str) {
  expect dialog_alert(tab) == reason
  tab.click("Cancel")
  tab.click(role(:tab, "Drawing"))
  expect tab.is_visible("Disagreements (9)") and tab.is_disabled("Undo")
}

test "another column about kits doesn't hide “Sold only in kit”" {
  (heading, cell) = each(("Kit notes", ""), ("Qty per kit", "1"))
  expect_seal_only_in_its_kit(open_with([
    "Part number,Description,Quantity,{heading},Sold only in kit",
    "SD-434,Meter seal,6,{cell},KT-430",
    "KT-430,Meter wear kit,6,,",
  ]))
}

test "a column that only mentions kits isn't taken for the kit column" {
  tab = open_with([
    "Part number,Description,Quantity,Qty per kit",
    "SD-434,Meter seal,6,1",
    "KT-430,Meter wear kit,6,",
  ])
  expect_refused(
    tab,
    "It's unclear whether “Qty per kit” says which kit a part is sold in. Rename it “Sold only in kit” or remove it.",
  )
}

test "a column that speaks of what's sold isn't ignored, even beside “Kit”" {
  (lines, heading) = each(
    ("Part number,Quantity,Sold only in\nSD-434,6,KT-430", "Sold only in"),
    ("Part number,Quantity,Kit,Sold only in kit?\nSD-434,6,,KT-430", "Sold only in kit?"),
  )
  expect_refused(
    open_with([lines]),
    "It's unclear whether “{heading}” says which kit a part is sold in. Rename it “Sold only in kit” or remove it.",
  )
}

test "beside “Sold only in kit”, another column that speaks of what's sold is ignored" {
  tab = open_with(["Part number,Quantity,Sold only in kit,Units sold", "SD-434,6,KT-430,90"])
  expect_seal_only_in_its_kit(tab)
}

test "a column of line numbers doesn't hide “Part number”" {
  tab = open_with([
    "Number,Part number,Description,Quantity",
    "1,FR-100,Main toolbar,1",
    "2,FR-104,End cap,2",
  ])
  expect row(tab, "FR-100") == "FR-100 1 Main toolbar 1 1 Agrees"
  expect row(tab, "FR-104") == "FR-104 2 End cap 2 2 Agrees"
  expect tab.is_visible("2 of 37 parts in agreement")
  tab.click("Catalog page")
  expect row(tab, "FR-100") == "1 FR-100 Main toolbar 1"
}

test "two columns that could each be the part number are refused" {
  tab = open_with([
    "Number,Part,Description,Quantity",
    "1,FR-100,Main toolbar,1",
    "2,FR-104,End cap,2",
  ])
  expect_refused(
    tab,
    "“Number” and “Part” could each be the “Part number” column. Keep one, and rename or remove the rest.",
  )
}

test "a part whose kit cell says no is sold alone" {
  tab = open_with([
    "Part number,Description,Quantity,Sold only in kit",
    "FR-100,Toolbar,1,No",
    "FR-104,End cap,2,-",
    "FR-210,Mounting plate,6,N/A",
    "SD-434,Meter seal,6,KT-430",
  ])
  parts = ["FR-100", "FR-104", "FR-210"]
  expect parts.map(part => row(tab, part)) == [
    "FR-100 1 Toolbar 1 1 Agrees",
    "FR-104 2 End cap 2 2 Agrees",
    "FR-210 4 Mounting plate 6 6 Agrees",
  ]
  expect_seal_only_in_its_kit(tab)
  expect parts.map(part => row(tab, part))
    == ["1 FR-100 Toolbar 1", "2 FR-104 End cap 2", "4 FR-210 Mounting plate 6"]
}

test "a cell with both a line break and the list's separator is refused" {
  lines = each("FR-100,\"Big bar,AR\nFR-104,Cap 7\",2", "FR-100,\"Toolbar,\nblack\",1")
  expect_refused(
    open_with(["Part number,Description,Quantity", lines]),
    "Line 2: a cell has both a line break and the list's separator, so it may hide a line. "
      + "Remove a stray \" mark, or put the cell on one line.",
  )
}

test "a cell of several lines is read if it lacks the list's separator" {
  (text, description) = each(
    ("Part number,Description,Quantity\nFR-100,\"Toolbar\nblack\",1", "Toolbar black"),
    (
      "Part number\tDescription\tQuantity\nFR-100\t\"Shim, sizes\n10, 12, 14\"\t1",
      "Shim, sizes 10, 12, 14",
    ),
  )
  expect row(open_with([text]), "FR-100") == "FR-100 1 {description} 1 1 Agrees"
}

const which_kit = "Line 3: “Yes” doesn't say which kit. Give the kit's part number."

test "a kit cell that only says yes is refused" {
  tab = open_with([
    "Part number,Description,Quantity,Sold only in kit",
    "FR-100,Toolbar,1,No",
    "SD-434,Meter seal,6,Yes",
  ])
  expect_refused(tab, which_kit)
}

// The page saved this when it still accepted that list.
const job_with_yes: Str = embed "job_with_yes.json"

test "a job that was saved with a kit cell of “Yes” opens whole, and its list can be corrected" {
  set_time_limit(120s)
  tab = open_tab("/")
  callouts = tab.texts(css(".balloon"))
  steps.start_over(tab, "Start from a blank drawing")
  steps.reopen(tab, job_with_yes, each(steps.KeptIn.all))
  expect tally(tab) == "44 of 48 pieces numbered" and tab.count(css(".halo")) == 9
  expect tab.texts(css(".balloon")) == callouts
  expect tab.is_visible("Engineering's list can't be used. {which_kit}")
  tab.click("Correct the list")
  tab.type("Parts list text", tab.value("Parts list text").replace("Yes", "KT-430"))
  tab.click("Use this list")
  expect tab.count(css(".list-alert")) == 0
  expect_seal_only_in_its_kit(tab)
}

test "a file that isn't UTF-8 is refused, and the form keeps its text" {
  tab = open_figure(figures.finished())
  open_list_form(tab)
  tab.add_file("old.csv", "text/csv", concat(["Part,Qty\nA", [215], ",1"]))
  tab.type(css("dialog input[type=file]"), "old.csv")
  expect dialog_alert(tab) == "old.csv isn't UTF-8 text. Save it as “CSV UTF-8” and try again."
  expect tab.value("Parts list text") == sample.parts_csv
}
