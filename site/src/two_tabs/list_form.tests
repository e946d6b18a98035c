// The list's form, left open while another tab works on the job.
import test_tabs { css, open_tab }
import ../figures
import ../sample
import ../steps {
  assign, dialog_alert, job_text, lid, open_figure, open_list_form, save_elsewhere, saved_text,
  select,
}

with test_tabs

fn with_six_knobs() -> Text { sample.parts_csv.replace("Knob,8", "Knob,6") }

test "the list's form is refused once another tab has changed the list, and keeps its text" {
  set_time_limit(120s)
  (first, second) = (open_figure(figures.finished()), open_tab("/"))
  open_list_form(first)
  steps.use_list(second, with_six_knobs())
  mine = first.value("Parts list text").replace("Shank", "Shank casting")
  first.type("Parts list text", mine)
  first.click("Use this list")
  expect dialog_alert(first).starts_with("Another tab has changed the list since this form opened.")
  expect first.value("Parts list text") == mine

  for label in ["Cancel", "Drawing"] { first.click(css("button", text: label)) }
  expect first.is_visible("Disagreements (1)")
  open_list_form(first)
  expect first.value("Parts list text") == with_six_knobs()
}

test "another tab's work on the drawing doesn't block the list's form" {
  set_time_limit(120s)
  (first, second) = (open_figure(figures.finished()), open_tab("/"))
  open_list_form(first)
  select(second, [lid])
  assign(second, "SD-413")
  first.type("Parts list text", with_six_knobs())
  first.click("Use this list")
  expect first.count(css("dialog")) == 0 and second.is_visible("Disagreements (3)")
  expect second.value("Part number") == "SD-413"
}

test "correcting a list that can't be used is refused if another tab has corrected it meanwhile" {
  tab = open_figure(sample.half_done(), parts_csv: "Part,Weight\nALL,48")
  tab.click("Correct the list")
  their_list = "Part,Qty\nTHEIRS,1"
  save_elsewhere(tab, sample.half_done(), parts_csv: their_list, is_heard: each(true, false))
  theirs = job_text(sample.half_done(), parts_csv: their_list)
  tab.type("Parts list text", "Part,Qty\nMINE,1")
  for _ in 0..2 {
    tab.click("Use this list")
    expect dialog_alert(tab).contains("Another tab has changed the list")
    expect saved_text(tab) == theirs and tab.value("Parts list text").contains("MINE")
  }
}
