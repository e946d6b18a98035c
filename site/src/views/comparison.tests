import csv
import test_tabs { css, open_tab, role }
import ../sample
import ../steps { assign, brush, open_figure, select, use_list }

with test_tabs

test "both counts are shown for each part, and the disagreements can be downloaded" {
  tab = open_tab("/")
  tab.click("Parts list")
  expect tab.is_visible("33 of 42 parts in agreement")
  shown = tab.texts(css("tbody tr"))
  expect shown[2] == "SD-446 19 Knob 8 6 Disagrees The drawing has 6, but engineering lists 8."
  expect shown[10] == "FR-104 2 End cap 2 2 Agrees" and shown.size == 42
  tab.click("Download disagreements")
  lines = tab.downloads()[0].text().lines()
  expect lines.size == 1 + 9 + 4
  expect lines[3] == `19,SD-446,Knob,8,6,"The drawing has 6, but engineering lists 8."`
  expect lines[10] == ",,Hopper lid,,,This piece has no part number."
}

test "a list that can't be read leaves the old one in place" {
  tab = open_tab("/")
  use_list(tab, "Part,Qty\nFR-100,one")
  expect tab.is_visible("Line 2: “one” isn't a whole quantity.")
  tab.click("Cancel")
  expect tab.is_visible("33 of 42 parts in agreement")
}

test "a list is opened from a file, and Undo brings back the one before" {
  tab = open_tab("/")
  steps.open_list_form(tab)
  tab.add_file("new.csv", "text/csv", "Part;Qty\nFR-100;1\nFR-104;3".bytes)
  tab.type(css("dialog input[type=file]"), "new.csv")
  tab.click("Use this list")
  expect tab.is_visible("1 of 37 parts in agreement")
  tab.click("Undo")
  expect tab.is_visible("33 of 42 parts in agreement")
}

test "once everything agrees, the catalog page is no longer a draft" {
  tab = open_tab("/")
  steps.start_over(tab, "Start from a blank drawing")
  tab.click("Catalog page")
  expect tab.is_visible("Number a piece on the drawing, and it's listed here.")
  expect tab.count(css(".draft")) == 1
  use_list(tab, "Part,Qty\nALL,48")
  tab.click(role(:tab, "Drawing"))
  tab.press("a")
  assign(tab, "all")
  expect tab.is_visible("The drawing and the parts list agree.")
  tab.click("Catalog page")
  expect tab.count(css(".draft")) == 0
}

test "the download has every disagreement, though they fill more than a page or share a part" {
  set_time_limit(120s)
  missing = List.filled_by(120, i => "NEW-{i},Spare,1,\n").join("")
  parts_csv = sample.parts_csv.replace("Meter brush,6,KT-430", "Meter brush,7,KT-510") + missing
  tab = open_figure(sample.half_done(), parts_csv: parts_csv)
  expect tab.is_visible("Disagreements (131)") and tab.count(css(".findings li")) == 131
  tab.click("Parts list")
  expect tab.is_visible("32 of 162 parts in agreement")
  tab.click("Download disagreements")
  report = csv.rows(tab.downloads()[0].text(), ',')
  expect report.size == 1 + 130 + 4 and report.count(row => row[1].starts_with("NEW-")) == 120
  expect report.filter(row => row[1] == "SD-436").map(row => row.join("|")) == [
    "16|SD-436|Meter brush|7|6|The drawing has 6, but engineering lists 7. "
      + "It's drawn in KT-430, but engineering sells it in KT-510.",
  ]
}

test "a part that isn't in the job has no ref, even if the job's file gives it a callout" {
  tab = open_tab("/")
  text = steps.job_text(sample.half_done())
  tab.store(:local, "job", text.replace(`["FR-100",`, `["SD-455","FR-100",`))
  expect tab.texts(css(".findings .callout:not(.missing)")) == ["10", "15", "20", "29"]
  tab.click("Parts list")
  tab.click("Download disagreements")
  expect tab.downloads()[0].text().lines()[4].starts_with(",SD-455,")
}

const kit_headings = "Part number,Quantity,Sold only in kit"

test "counts that are swapped between two kits are one disagreement, wherever those are shown" {
  set_time_limit(120s)
  why = "In KT-430 the drawing has 6, but engineering lists 12. "
    + "In KT-510 the drawing has 12, but engineering lists 6."
  tab = open_tab("/")
  select(tab, [brush])
  assign(tab, "HW-0406")
  use_list(tab, "{kit_headings}\nHW-0406,6,KT-510\nHW-0406,12,KT-430")
  expect steps.row(tab, "HW-0406") == "HW-0406 28 Meter brush 18 18 Disagrees {why}"
  tab.click("Download disagreements")
  expect csv.rows(tab.downloads()[0].text(), ',').filter(row => row[1] == "HW-0406")
    == [["28", "HW-0406", "Meter brush", "18", "18", why]]

  tab.click(role(:tab, "Drawing"))
  expect tab.texts(css(".findings li", showing: "HW-0406")) == ["28 HW-0406 Meter brush {why}"]
  expect tab.texts(css(".balloon.flagged")).count(callout => callout == "28") == 2
  tab.click("Catalog page")
  expect steps.row(tab, "KT-430") == "15 KT-430 Meter wear kit Includes ref 28. 6"

  use_list(tab, "{kit_headings}\nHW-0406,12,KT-510\nHW-0406,6,KT-430")
  expect steps.row(tab, "HW-0406") == "HW-0406 28 Meter brush 18 18 Agrees"
}

test "a line that names no kit counts for none" {
  (kit, verdict) = each(
    ("", "Disagrees In KT-430 the drawing has 6, but engineering lists 4."),
    ("No", "Disagrees In KT-430 the drawing has 6, but engineering lists 4."),
    ("KT-430", "Agrees"),
  )
  tab = open_tab("/")
  use_list(tab, "{kit_headings}\nSD-436,4,KT-430\nSD-436,2,{kit}")
  expect steps.row(tab, "SD-436") == "SD-436 16 Meter brush 6 6 {verdict}"
}
