import test_tabs { BrowserTab, css }
import ../sample
import ../steps { assign, dialog_alert, open_figure, select, tally, toolbar }

with test_tabs

const no_quantity = "The first line needs a column called “Quantity”."

fn open_with_list(parts_csv: Str) -> BrowserTab {
  open_figure(sample.half_done(), parts_csv: parts_csv)
}

fn alerts(tab: BrowserTab) -> List<Text> { tab.texts(css(".list-alert [role=alert]")) }

test "while the list can't be used, every screen says why, and none compares anything with it" {
  tab = open_with_list(sample.parts_csv.replace("Quantity", "Weight"))
  why: List<Text> = ["Engineering's list can't be used. {no_quantity}"]
  expect alerts(tab) == why and tally(tab) == "44 of 48 pieces numbered"
  expect tab.is_visible("Disagreements") and tab.count(css(".findings li, .balloon.flagged")) == 0
  select(tab, [toolbar])
  expect tab.texts(css(".facts .warning")) == ["Engineering's list can't be used."]

  tab.click("Parts list")
  expect alerts(tab) == why and tab.is_disabled("Download disagreements")
  expect tab.is_visible("Nothing is compared until the list is corrected.")

  tab.click("Catalog page")
  expect alerts(tab) == why
  expect tab.is_visible("Draft: engineering's list can't be used, and 4 pieces with no number.")
  tab.click("Download CSV")
  expect tab.downloads()[0].name == "catalog-page-draft.csv"
}

test "a job whose list an earlier page accepted opens whole, with the list's text to correct" {
  set_time_limit(120s)
  (parts_csv, reason) = each(
    ("Part number,Quantity,Sold only in\nSD-434,6,KT-430", "“Sold only in”"),
    ("Part number,Description,Quantity\nFR-100,\"Toolbar,\nblack\",1", "Line 2: a cell"),
  )
  tab = open_with_list(parts_csv)
  expect alerts(tab)[0].contains(reason)
  expect tally(tab) == "44 of 48 pieces numbered" and tab.count(css(".halo")) == 9
  tab.click("Correct the list")
  expect tab.value("Parts list text") == parts_csv
}

test "work goes on while the list can't be used, and the catalog is a draft until it's corrected" {
  tab = open_with_list("Part,Weight\nALL,48")
  steps.start_over(tab, "Start from a blank drawing")
  tab.press("a")
  assign(tab, "ALL")
  tab.reload()
  expect tally(tab) == "48 of 48 pieces numbered"
  expect tab.texts(css(".findings p")) == ["Nothing is compared until the list is corrected."]

  tab.click("Catalog page")
  expect tab.count(css(".draft")) == 1
  tab.click("Correct the list")
  expect tab.value("Parts list text") == "Part,Weight\nALL,48"
  expect dialog_alert(tab) == no_quantity
  tab.type("Parts list text", "Part,Qty\nALL,48")
  tab.click("Use this list")
  expect alerts(tab) == [] and tab.count(css(".draft, dialog")) == 0
  tab.click("Download CSV")
  expect tab.downloads()[0].name == "catalog-page.csv"

  tab.click("Undo")
  expect alerts(tab).size == 1 and tab.count(css(".draft")) == 1
}
