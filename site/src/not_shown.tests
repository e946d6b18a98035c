// An author's sessions with parts that aren't shown, from the form to the catalog's download.
import csv
import test_tabs { BrowserTab, css, role }
import ./figures
import ./sample
import ./steps {
  add_unshown, brush, click_breadcrumb, download, make_kit, move_to, open_figure, repeat_selection,
  seal, select, sprocket, tally, working,
}

with test_tabs

// The part's lines in the download, each with its ref, quantity, "Sold alone" and remarks.
fn line(tab: BrowserTab, part: Str) -> Text {
  csv.rows(download(tab), ',')
    .filter(row => row[1] == part)
    .map(row => "{row[0]} | {row[3]} | {row[4]} | {row[5]}")
    .join("\n")
}

fn is_draft(tab: BrowserTab) -> Bool {
  _ = download(tab)
  tab.downloads().last()?.name != "catalog-page.csv"
}

fn disagreements(tab: BrowserTab, part: Str) -> List<Text> {
  tab.texts(css(".findings li", showing: part)).map(text => text.cut_text(part).1?.trim() else "")
}

fn balloon_count(tab: BrowserTab) -> Int { tab.count(css(".balloon")) }

fn add_chain(tab: BrowserTab) {
  tab.click("Add as not shown: SD-455")
  tab.type("Group", "Row unit")
  tab.click("Save the part")
}

test "the drive chain gets a line and no balloon, and follows the rows" {
  set_time_limit(120s)
  tab = open_figure(figures.finished())
  expect download(tab).lines().size == 1 + 40
  expect balloon_count(tab) == 50 and tab.is_visible("Disagreements (2)")
  add_chain(tab)
  expect download(tab).lines()[41] == `41,SD-455,"Drive chain, 64 link",6,Yes,Not shown.`
  expect balloon_count(tab) == 50 and tab.is_visible("Disagreements (1)")
  expect tally(tab) == "48 of 48 pieces numbered"
  tab.type("Rows", "12")
  expect line(tab, "SD-455") == "41 | 12 | Yes | Not shown."
}

test "two spare knobs finish the catalog, which stays so after a reload and in a file" {
  set_time_limit(120s)
  tab = open_figure(figures.finished())
  add_chain(tab)
  add_unshown(tab, "2", "sd-446", "No group")
  expect line(tab, "SD-446") == "19 | 8 | Yes | Quantity includes 2 not shown."
  expect working(tab) == "1 drawn × 6 rows + 2 not shown = 8" and not is_draft(tab)
  tab.reload()
  expect not is_draft(tab)

  steps.choose_command(tab, "Save the job as a file")
  saved = tab.downloads().last()?.body else []
  steps.start_over(tab, "Go back to the sample job")
  expect is_draft(tab)
  steps.choose_file(tab, saved)
  steps.go_ahead(tab)
  expect not is_draft(tab)

  tab.click("Groups")
  tab.press_in(css("[role=tree]"), "end")
  tab.press("enter")
  tab.type("Count", "3")
  tab.click("Set count")
  tab.click("Disagreements (1)")
  expect tab.is_visible("The drawing has 9, but engineering lists 8.") and is_draft(tab)
}

test "an unshown piece in a kit isn't sold alone until the kit is ungrouped" {
  set_time_limit(120s)
  tab = open_figure(figures.finished())
  add_unshown(tab, "2", "HW-0200", "Opener blade kit")
  expect line(tab, "HW-0200") == "41 | 24 | No | Not sold alone. In kit 24 (KT-510). Not shown."
  expect line(tab, "KT-510") == "24 | 12 | Yes | Includes refs 25, 26, 27, 28 (×6), 41 (×2)."
  expect disagreements(tab, "HW-0200") == ["The drawing has 24, but engineering doesn't list it."]
  click_breadcrumb(tab, "Opener blade kit")
  tab.click("Ungroup")
  expect line(tab, "HW-0200") == "41 | 24 | Yes | Not shown."
}

test "an unshown piece counts for its own kit when the kits are compared" {
  set_time_limit(120s)
  tab = open_figure(figures.finished())
  add_unshown(tab, "1", "HW-0406", "Meter wear kit")
  expect line(tab, "HW-0406")
    == "28 | 78 | No | Not sold alone. In kit 24 (KT-510) or kit 15 (KT-430). "
      + "Quantity includes 6 not shown."
  steps.use_list(tab, sample.parts_csv.replace("72,KT-510", "66,KT-510\nHW-0406,,12,KT-430"))
  tab.click(role(:tab, "Drawing"))
  expect disagreements(tab, "HW-0406") == [
    "Rivet, 1/4 in In KT-430 the drawing has 6, but engineering lists 12. "
      + "In KT-510 the drawing has 72, but engineering lists 66.",
  ]
}

test "a kit with nothing drawn has no balloon until a drawn piece is moved into it" {
  set_time_limit(120s)
  tab = open_figure(figures.finished())
  add_unshown(tab, "1", "SD-455", "Row unit")
  make_kit(tab, "KT-455")
  add_unshown(tab, "2", "SD-456", "Kit")
  expect line(tab, "KT-455") == "42 | 6 | Yes | Includes refs 41, 43 (×2). Not shown."
  expect balloon_count(tab) == 50
  steps.renumber(tab)
  expect csv.rows(download(tab), ',')[41..].map(row => "{row[0]} {row[1]}")
    == ["41 KT-455", "42 SD-455", "43 SD-456"]
  select(tab, [sprocket])
  move_to(tab, "Kit")
  expect balloon_count(tab) == 51 and line(tab, "KT-455").ends_with(", 42, 43 (×2).")
}

test "a kit's drawn pieces take it whole, and it lasts while it holds anything" {
  set_time_limit(120s)
  tab = open_figure(figures.finished())
  add_unshown(tab, "1", "SD-438", "Meter wear kit")
  select(tab, [seal, brush])
  repeat_selection(tab, "2")
  expect line(tab, "KT-430").starts_with("15 | 12 |")
    and line(tab, "SD-438").starts_with("41 | 12 |")
  tab.click("Undo")
  for id in [seal, brush] {
    select(tab, [id])
    move_to(tab, "Row unit")
  }

  kit = "15 | 6 | Yes | Includes ref 41. Not shown."
  expect line(tab, "KT-430") == kit and tab.count(css(".balloon", text: "15")) == 0
  tab.click("SD-438")
  tab.click("Remove")
  expect line(tab, "KT-430") == "" and line(tab, "SD-438") == ""
  tab.click("Undo")
  expect line(tab, "KT-430") == kit and line(tab, "SD-438").starts_with("41 | 6 |")
}

test "Repeat on a selected group leaves the unshown piece beside it, and Kit does too" {
  set_time_limit(120s)
  tab = open_figure(sample.half_done())
  add_unshown(tab, "1", "SD-438", "Meter wear kit")
  select(tab, [brush])
  repeat_selection(tab, "2")
  repeat_selection(tab, "3")
  make_kit(tab, "KT-1")
  expect line(tab, "KT-430") == "15 | 6 | Yes | Includes refs 16 (×6), 38, 39."
}
