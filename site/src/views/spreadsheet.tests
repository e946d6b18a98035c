import csv
import test_tabs { BrowserTab }
import ../job { Job }
import ../sample
import ../steps

with test_tabs

// Returns the rows of the catalog, and then those of the disagreements.
fn download_both(tab: BrowserTab) -> List<List<List<Text>>> {
  tab.click("Catalog page")
  tab.click("Download CSV")
  tab.click("Parts list")
  tab.click("Download disagreements")
  tab.downloads().map(file => csv.rows(file.text(), ','))
}

test "a spreadsheet won't drop a part number's zero, or take a size for a date" {
  var figure = sample.blank()
  figure.apply(:set_number([0], "0406"))
  tab = steps.open_job(Job { figure, parts_csv: "Part,Name,Qty\n0406,3/4,2" })
  for rows in download_both(tab) { expect rows[1][..3] == ["1", "'0406", "'3/4"] }
}
