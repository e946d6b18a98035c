import test_tabs { css }
import ../figures
import ../sample
import ../steps {
  assign, brush, make_kit, move_to, open_figure, remarks, repeat_selection, saved_figure, select,
  selected, tally, unshown_in, working,
}

with test_tabs

test "a disagreement selects an unshown piece with the drawn ones, and its count can be changed" {
  tab = open_figure(figures.with_unshown())
  expect tally(tab) == "48 of 48 pieces numbered"
  tab.click("SD-446 Knob")
  expect selected(tab) == 1 and tab.texts(css(".inspector h2")) == ["2 pieces"]
  expect working(tab) == "1 drawn × 6 rows + 3 not shown = 9"
  for count in ["0", "1000", "1.5", ""] {
    tab.type("Count of SD-446 not shown, in no group", count)
    tab.click("Set count")
    expect tab.is_visible("Enter a whole number from 1 to 999.") and tab.is_disabled("Undo")
  }

  tab.type("Count of SD-446 not shown, in no group", "2")
  tab.click("Set count")
  expect working(tab) == "1 drawn × 6 rows + 2 not shown = 8"
  tab.click("Undo")
  expect tab.value("Count of SD-446 not shown, in no group") == "3"
}

test "an unshown piece can be given another number, but can't be left without one" {
  tab = open_figure(figures.with_unshown())
  tab.click("SD-446 Knob")
  tab.click("Remove the number")
  expect tally(tab) == "47 of 48 pieces numbered" and unshown_in(tab) == ["1 DC-1", "3 SD-446"]
  tab.click("DC-1")
  expect tab.is_visible("Part not shown") and not tab.is_visible("Remove the number")
  assign(tab, "KT-510")
  expect tab.is_visible("KT-510 can't be the number of both a kit and a single piece.")
  assign(tab, "SD-456")
  tab.click("Change it to SD-455")
  expect unshown_in(tab) == ["1 SD-455", "3 SD-446"]
}

test "an unshown piece can be moved, grouped in each way and removed" {
  set_time_limit(120s)
  tab = open_figure(figures.with_unshown())
  tab.click("DC-1")
  move_to(tab, "No group")
  tab.click("Every row")
  tab.click("Save the group")
  repeat_selection(tab, "4")
  tab.click("DC-1")
  repeat_selection(tab, "2")
  make_kit(tab, "KT-1")
  expect working(tab) == "1 not shown = 1" and remarks(tab) == "Includes ref 41 (×48). Not shown."
  expect tab.count(css(".halo")) == 10 and tab.count(css(".tag")) == 8
  tab.click("DC-1")
  expect working(tab) == "1 not shown × 2 × 6 rows × 4 = 48"
  tab.press("n")
  tab.click("Remove")
  expect unshown_in(tab) == ["3 SD-446"] and tab.is_visible("Click a piece to number it")
  expect assembly.groups(saved_figure(tab).nodes).size == 10
}

test "Move to is offered when the only group has nothing drawn" {
  var figure = sample.blank()
  figure.apply(:add_unshown("A", 1, none))
  figure.apply(:add_group([48], "Bag", :kit("K")))
  tab = open_figure(figure)
  select(tab, [brush])
  move_to(tab, "Bag")
  expect tab.count(css(".halo")) == 1
}

test "selecting every piece includes those that aren't shown" {
  tab = open_figure(figures.with_unshown())
  tab.press("a")
  expect tab.texts(css(".inspector h2")) == ["50 pieces"] and tab.count(css(".unshown")) == 2
}

test "the tree marks an unshown piece, selects it, adds it to a selection and moves it" {
  set_time_limit(120s)
  var figure = sample.half_done()
  figure.apply(:add_unshown("SD-455", 2, none))
  figure.apply(:add_unshown("DC-1", 1, none))
  figure.apply(:move([:piece(48), :piece(49)], none, :group(2)))
  tab = open_figure(figure)
  tab.click("Groups")
  expect tab.texts(css("[role=treeitem]"))[2..4]
    == ["Drive chain, 64 link SD-455 × 2, not shown", "Part DC-1 × 1, not shown"]
  tab.click(css("[role=treeitem]", showing: "SD-455"))
  tab.press_in(css("[role=tree]"), "alt+shift+right")
  expect working(tab) == "2 not shown × 2 = 4"
  if each(true, false) { tab.click("Select several") } else { tab.key_down("shift") }
  tab.click(css("[role=treeitem]", showing: "DC-1"))
  expect tab.count(css(".unshown")) == 2
}
