import csv
import test_tabs { BrowserTab, css, open_tab, role }
import ../figures { Edits }
import ../rules/builders
import ../rules/figure { Figure }
import ../rules/parts_list
import ../sample
import ../steps {
  assign, cleaner_wheel, far_wheel, lid, near_wheel, open_figure, rivet, row, seal, select,
}

with test_tabs

test "the catalog lists each part once, with its quantity for the chosen rows" {
  tab = open_tab("/")
  tab.type("Rows", "7")
  tab.click("Catalog page")
  expect tab.is_visible("7-row planter")
  expect tab.texts(css("tbody tr > :first-child")) == List.filled_by(37, i => "{i + 1}")
  expect tab.texts(css("tbody tr > :last-child")).join(" ")
    == "1 2 14 7 28 7 28 28 28 7 7 7 7 7 7 7 7 7 7 7 7 7 42 14 14 14 14 14 28 14 14 14 28 7 7 7 7"
  expect row(tab, "HW-1220") == "29 HW-1220 Axle bolt, 3/4 × 2 28"
  tab.hover(css("tbody tr", showing: "HW-1220"))
  expect tab.count(css(".inked.pointed")) == 3
}

test "a kit's parts point to it and can't be ordered, on the page and in its download" {
  tab = open_tab("/")
  tab.click("Catalog page")
  expect tab.is_visible("Draft: 9 disagreements with engineering, and 4 pieces with no number.")
  expect tab.texts(css("tbody .part")).filter(text => text.starts_with("["))
    == ["[SD-434]", "[SD-436]", "[OP-510]", "[OP-512]", "[OP-514]", "[HW-0406]"]
  expect row(tab, "KT-510") == "24 KT-510 Opener blade kit Includes refs 25, 26, 27, 28. 12"
  expect row(tab, "OP-514") == "27 [OP-514] Hub cap Not sold alone. In kit 24 (KT-510). 12"
  tab.click("Download CSV")
  lines = tab.downloads()[0].text().lines()
  expect lines.size == 38 and lines[2] == "2,FR-104,End cap,2,Yes,"
  expect lines[14] == "14,SD-434,Meter seal,6,No,Not sold alone. In kit 15 (KT-430)."
}

test "renumbering goes clockwise, in the balloons and the table alike" {
  tab = open_tab("/")
  tab.click("Catalog page")
  tab.click("Renumber clockwise")
  expect tab.texts(css("tbody .part"))[..4] == ["HW-5070", "FR-100", "FR-210", "HW-3010"]
  expect tab.texts(css(".balloon"))[..5] == ["2", "37", "1", "1", "3"]
}

test "once every piece has a number, the draft notice only counts disagreements" {
  tab = open_tab("/")
  select(tab, [lid])
  assign(tab, "SD-412")
  select(tab, [far_wheel, near_wheel])
  assign(tab, "WH-652")
  select(tab, [cleaner_wheel])
  assign(tab, "RC-712")
  tab.click("Catalog page")
  expect tab.texts(css(".draft")) == ["Draft: 6 disagreements with engineering."]
}

test "the draft notice has each thing that's open, and nothing else" {
  set_time_limit(120s)
  (blanks, listed, notice) = each(
    (0, "48", ""),
    (0, "9", "Draft: 1 disagreement with engineering."),
    (0, "many", "Draft: engineering's list can't be used."),
    (1, "47", "Draft: 1 piece with no number."),
    (1, "9", "Draft: 1 disagreement with engineering, and 1 piece with no number."),
    (2, "many", "Draft: engineering's list can't be used, and 2 pieces with no number."),
  )

  var figure = sample.blank()
  figure.apply(:set_number(List.filled_by(48 - blanks, id => id), "ALL"))
  tab = open_figure(figure, parts_csv: "Part,Qty\nALL,{listed}")
  tab.click("Catalog page")
  expect tab.texts(css(".draft")).join("") == notice
  tab.click("Download CSV")
  expect tab.downloads()[0].name
    == if notice.is_empty() { "catalog-page.csv" } else { "catalog-page-draft.csv" }
}

// The proved lines are the measure of the table, the balloons and the download.
fn expect_lines_shown(figure: Figure) {
  lines = catalog.lines(figure, parts_list.parse(sample.parts_csv))
  tab = open_figure(figure)
  tab.click("Catalog page")
  callouts = lines.map(line => "{line.callout}")
  expect tab.texts(css("tbody tr > :first-child")) == callouts
  shown = lines.filter(line => not catalog.remarks(figure, line).ends_with("Not shown."))
  expect Set.of(tab.texts(css(".balloon"))) == Set.of(shown.map(line => "{line.callout}"))
  expect tab.texts(css("tbody .part"))
    == lines.map(line => if line.sale is :only_in(_) { "[{line.part}]" } else { "{line.part}" })
  expect tab.texts(css("tbody tr > :last-child")) == lines.map(line => "{line.quantity}")
  expect tab.texts(css("tbody small"))
    == lines.map(line => catalog.remarks(figure, line)).filter(text => not text.is_empty())

  tab.click("Download CSV")
  rows = csv.rows(tab.downloads()[0].text(), ',')
  expect rows[0] == ["Ref", "Part number", "Description", "Quantity", "Sold alone", "Remarks"]
  expect rows.size == lines.size + 1
  for i, line in lines {
    (row, sold_alone) = (rows[i + 1], if line.sale is :only_in(_) { "No" } else { "Yes" })
    expect row[0] == callouts[i] and row[1] == line.part and row[3] == "{line.quantity}"
    expect row[4] == sold_alone and row[5] == catalog.remarks(figure, line)
  }
}

test "the page and its download have every line of an edited job" (edits: Edits) {
  set_time_limit(120s)
  expect_lines_shown(figures.edited(edits))
}

test "the page and its download have all 88 lines of the fullest job" {
  set_time_limit(120s)
  expect_lines_shown(figures.fullest(each(false, true)))
}

test "the page and its download have all 188 lines of the fullest job with the most unshown pieces" {
  set_time_limit(120s)
  figure = figures.with_most_unshown(figures.fullest(false))
  expect catalog.lines(figure, Map()).size == 188
  expect_lines_shown(figure)
}

// This is the width within the margins of a sheet of A4.
fn lay_out_for_paper(tab: BrowserTab) {
  tab.click("Catalog page")
  tab.resize(718, 1000)
  tab.set_printing(true)
}

// This is 1.25em at 8.5pt.
const column_gap = 14.17

// Paper can't be scrolled, so whatever is outside its column is cut off or covered.
fn expect_cells_in_their_columns(tab: BrowserTab) {
  (list, cells) = (tab.bounding_box(css(".entries")), tab.bounding_boxes(css("tbody tr > *")))
  width = (list.width - column_gap) / 2.0
  counts = [list.x, list.x + list.width - width].map(left => {
    cells.count(cell => left - 0.1 <= cell.x and cell.x + cell.width <= left + width + 1.0)
  })

  expect cells.size >= 4 * 36 and counts.sum() == cells.size and counts.all(count => count > 0)
}

test "a description with no spaces doesn't push the quantities off the printed page" {
  set_time_limit(120s)
  terse = `"COVER,METER,POLYCARBONATE,CLEAR,W/LATCH,LEFT,SERVICE"`
  parts_csv = sample.parts_csv.replace("Meter cover", terse)
  tab = open_figure(sample.half_done(), parts_csv: parts_csv)
  lay_out_for_paper(tab)
  expect_cells_in_their_columns(tab)
}

test "140 lines are all laid out for print, and a callout of 141 is inside its balloon" {
  set_time_limit(120s)
  tab = open_figure(figures.with_most_unshown(figures.finished()))
  tab.click("Catalog page")
  tab.click("Download CSV")
  expect tab.count(css("tbody tr")) == 140 and tab.downloads()[0].text().lines().size == 1 + 140
  tab.click(role(:tab, "Drawing"))
  select(tab, [2])
  assign(tab, "HW-5071")
  expect steps.lit_callouts(tab) == ["141"]
  expect_inside_balloon(tab, "141")

  lay_out_for_paper(tab)
  expect_inside_balloon(tab, "141")
  expect_cells_in_their_columns(tab)
  last = tab.bounding_boxes(css("tbody tr")).max_by(box => box.y) else panic("no rows")
  for holder in [".halves", ".leaf", ".screen", ".app"] {
    box = tab.bounding_box(css(holder))
    expect last.y > 1000.0 and last.y + last.height <= box.y + box.height
  }
}

// The corners of the text's box are within the circle.
fn expect_inside_balloon(tab: BrowserTab, callout: Str) {
  ring = tab.bounding_box(css(".balloon", text: callout))
  text = tab.bounding_box(css(".balloon text", text: callout))
  expect (text.width * text.width + text.height * text.height).sqrt() < ring.height
}

type Lengthy = description | part_number | quantity | everything

test "whatever is long, each cell is printed in its column and the side panels don't overflow" {
  set_time_limit(120s)
  (long, wide) = (each(Lengthy.all), "W".repeat(23))
  var figure = sample.half_done(), parts_csv: Text = sample.parts_csv
  if long is :description | :everything {
    parts_csv = parts_csv.replace("Meter", wide.repeat(5)).replace("Opener", wide.repeat(5))
  }

  if long is :part_number | :everything {
    figure.apply(:set_number([20, 25], builders.part("{wide}P")))
    figure.apply(:edit_group(8, "Blade kit", :kit(builders.part("{wide}K"))))
  }

  if long is :quantity | :everything {
    for id in [seal, rivet] {
      for _ in 0..15 { figure.apply(:add_group([id], "Set", :repeated(999))) }
    }
  }

  tab = open_figure(figure, parts_csv: parts_csv)
  select(tab, [seal])
  expect not tab.overflows_horizontally(css(".inspector"))
    and not tab.overflows_horizontally(css(".findings"))
  lay_out_for_paper(tab)
  expect_cells_in_their_columns(tab)
}
