// Typing a callout while another tab works on the job.
import test_tabs { BrowserTab, open_tab }
import ../figures
import ../rules/figure { Figure }
import ../steps { callout, lid, open_figure, save_elsewhere, saved_figure, select, set_callout }

with test_tabs

test "two tabs follow each other's typed callouts" {
  first = open_figure(figures.finished())
  second = open_tab("/")
  for tab in [first, second] { select(tab, [lid]) }
  set_callout(first, "120")
  expect callout(second) == "120, typed"
  second.click("Let the page choose")
  expect callout(first) == "120" and first.is_disabled("Undo")
}

// The lid is selected, and another tab has just saved this work, which this one hasn't heard of.
fn behind(theirs: Figure) -> BrowserTab {
  var mine = figures.finished()
  mine.apply(:set_callout("SD-412", 50))
  tab = open_figure(mine)
  select(tab, [lid])
  save_elsewhere(tab, theirs)
  tab
}

test "a callout that another tab has just given to another part is refused, and its work is kept" {
  var theirs = figures.finished()
  theirs.apply(:set_callout("SD-434", 120))
  tab = behind(theirs)
  set_callout(tab, "120")
  expect tab.is_visible("SD-434 already has callout 120. Give that part another one first.")
  expect saved_figure(tab) == theirs
  set_callout(tab, "121")
  expect saved_figure(tab).callout("SD-434") == 120 and callout(tab) == "121, typed"
}

test "a callout isn't set or released for a piece that another tab has just given another number" {
  var theirs = figures.finished()
  theirs.apply(:set_number([lid], "SD-413"))
  theirs.apply(:set_callout("SD-413", 60))
  tab = behind(theirs)
  tab.click(each("Set callout", "Let the page choose"))
  expect tab.is_visible("Another tab has changed or removed “SD-412”, so choose again.")
  expect saved_figure(tab) == theirs and callout(tab) == "60, typed"
}
