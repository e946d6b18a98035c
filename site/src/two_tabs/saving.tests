// No tab's change, Undo or Redo erases what another has saved.
import json
import test_tabs { css, open_tab }
import ../job { Job }
import ../sample
import ../steps {
  assign, job_text, lid, renumber, repeat_selection, rivet, save_elsewhere, saved_text, select,
  start_over, tally, working,
}

with test_tabs

test "two tabs that take turns keep each other's work" {
  (first, second) = (open_tab("/"), open_tab("/"))
  select(first, [lid])
  select(second, [rivet])
  first.hide()
  repeat_selection(second, "6")
  first.show()
  assign(first, "SD-412")
  second.reload()
  select(second, [rivet])
  expect tally(second) == "45 of 48 pieces numbered"
  expect working(second) == "1 drawn × 6 × 2 × 6 rows = 72"
}

test "Undo can't erase another tab's work" {
  (first, second) = (open_tab("/"), open_tab("/"))
  first.type("Rows", "8")
  second.click("Change it to HW-1025")
  expect first.is_disabled("Undo") and second.value("Rows") == "8"
  expect first.attribute(css("#piece-10"), "aria-label") == "Pivot bolt, HW-1025"
}

test "a change doesn't erase what another tab has just saved" {
  tab = open_tab("/")
  var figure = sample.half_done()
  figure.apply(:set_number([lid], "SD-412"))
  save_elsewhere(tab, figure)
  tab.type("Rows", "8")
  tab.reload()
  expect tab.value("Rows") == "8" and tally(tab) == "45 of 48 pieces numbered"
}

type Control = number | group | renumber | list | blank | sample_job | undo | redo

test "whichever control is used, another tab's work is kept, or one Undo brings it back" {
  set_time_limit(120s)
  (tab, control) = (open_tab("/"), each(Control.all))
  for rows in ["7", "8"] { tab.type("Rows", rows) }
  tab.click("Undo")
  select(tab, [rivet])
  var figure = sample.half_done()
  figure.apply(:set_rows(12))
  their_list = "Part,Qty\nTHEIRS,1"
  save_elsewhere(tab, figure, parts_csv: their_list)
  theirs = job_text(figure, parts_csv: their_list)
  match control {
    :number => assign(tab, "MINE")
    :group => repeat_selection(tab, "6")
    :renumber => renumber(tab)
    :list => {
      // The first form opens on a list that's out of date.
      steps.use_list(tab, "Part,Qty\nMINE,1")
      expect saved_text(tab) == theirs
      tab.click("Cancel")
      steps.use_list(tab, "Part,Qty\nMINE,1")
    }
    :blank => start_over(tab, "Start from a blank drawing")
    :sample_job => start_over(tab, "Go back to the sample job")
    :undo => tab.click("Undo")
    :redo => tab.click("Redo")
  }

  after = json.decode<Job>(saved_text(tab))
  expect (after.figure.rows == 12) == (control is not (:blank | :sample_job))
  expect (after.parts_csv == their_list) == (control is not (:list | :sample_job))
  if control is not (:undo | :redo) { tab.click("Undo") }
  expect saved_text(tab) == theirs and tab.is_disabled("Undo")
}
