// An author's sessions with typed callouts, from the field to the downloads.
import csv
import test_tabs { BrowserTab, css, role }
import ./figures
import ./steps {
  assign, callout, click_breadcrumb, download, hopper, knob, lid, lit_callouts, move_to,
  open_figure, remarks, renumber, seal, select, set_callout,
}

with test_tabs

fn with_lid_at_120() -> BrowserTab {
  tab = open_figure(figures.finished())
  select(tab, [lid])
  set_callout(tab, "120")
  tab
}

fn refs(tab: BrowserTab) -> List<Int> {
  csv.rows(download(tab), ',')[1..].map(row => row[0].to_int() else panic("it isn't a number"))
}

fn run(first: Int, last: Int) -> List<Int> { List.filled_by(last - first + 1, i => first + i) }

fn callout_of(tab: BrowserTab, piece: Int) -> Text {
  select(tab, [piece])
  callout(tab)
}

test "the lid's 120 takes the place of its 38, and outlasts Undo, a reload and a file" {
  set_time_limit(120s)
  tab = with_lid_at_120()
  expect lit_callouts(tab) == ["120"] and not tab.texts(css(".balloon")).has("38")
  expect refs(tab) == run(1, 37) + [39, 40, 120]
  expect download(tab).lines().last() == "120,SD-412,Hopper lid,6,Yes,"
  tab.click("Undo")
  expect callout(tab) == "38" and lit_callouts(tab) == ["38"]
  tab.click("Redo")
  expect callout(tab) == "120, typed"
  tab.reload()
  expect callout_of(tab, lid) == "120, typed"

  steps.choose_command(tab, "Save the job as a file")
  steps.start_over(tab, "Go back to the sample job")
  expect not tab.texts(css(".balloon")).has("120")
  steps.choose_file(tab, tab.downloads().last()?.body else [])
  steps.go_ahead(tab)
  expect callout_of(tab, lid) == "120, typed"
}

test "remarks and disagreements use typed callouts" {
  set_time_limit(120s)
  tab = open_figure(figures.finished())
  select(tab, [knob])
  set_callout(tab, "300")
  select(tab, [seal])
  set_callout(tab, "150")
  click_breadcrumb(tab, "Meter wear kit")
  set_callout(tab, "200")
  expect remarks(tab) == "Includes refs 16, 150."
  expect tab.is_visible("Disagreements (2)") and tab.texts(css(".findings .callout"))[0] == "300"
  expect download(tab).lines()[38..] == [
    "150,SD-434,Meter seal,6,No,Not sold alone. In kit 200 (KT-430).",
    `200,KT-430,Meter wear kit,6,Yes,"Includes refs 16, 150."`,
    "300,SD-446,Knob,6,Yes,",
  ]

  for label in ["Parts list", "Download disagreements"] { tab.click(label) }
  expect steps.row(tab, "SD-446").starts_with("SD-446 300 Knob")
  rows = csv.rows(tab.downloads().last()?.text() else "", ',')
  expect rows[1..].map(row => "{row[0]} {row[1]}") == ["300 SD-446", " SD-455"]
}

test "renumbering leaves a typed callout alone, until the page may choose" {
  set_time_limit(120s)
  tab = with_lid_at_120()
  renumber(tab)
  expect refs(tab) == run(1, 39) + [120]
  expect callout_of(tab, hopper) == "7" and callout_of(tab, lid) == "120, typed"
  tab.click("Let the page choose")
  expect callout(tab) == "120"
  renumber(tab)
  expect callout(tab) == "7" and callout_of(tab, hopper) == "8" and refs(tab) == run(1, 40)
}

test "renumbering skips a typed callout that's among the others" {
  set_time_limit(120s)
  tab = open_figure(figures.finished())
  select(tab, [lid])
  tab.click("Set callout")
  renumber(tab)
  expect callout(tab) == "38, typed" and callout_of(tab, hopper) == "7" and refs(tab) == run(1, 40)
}

test "a new part takes the old callout, and one that isn't shown can be given another" {
  set_time_limit(120s)
  tab = with_lid_at_120()
  steps.add_unshown(tab, "1", "SD-455", "Row unit")
  expect callout(tab) == "38"
  set_callout(tab, "999")
  expect download(tab).lines().last() == `999,SD-455,"Drive chain, 64 link",6,Yes,Not shown.`
  expect tab.count(css(".balloon")) == 50
}

test "a typed callout outlasts a move, a group and a new list, but not its part number" {
  set_time_limit(120s)
  tab = with_lid_at_120()
  move_to(tab, "No group")
  expect callout(tab) == "120, typed"
  steps.repeat_selection(tab, "6")
  steps.use_list(tab, "Part,Qty\nFR-100,1")
  tab.click(role(:tab, "Drawing"))
  expect callout_of(tab, lid) == "120, typed"
  for number in ["SD-413", "SD-412"] {
    assign(tab, number)
    expect callout(tab) == "38"
  }
}
