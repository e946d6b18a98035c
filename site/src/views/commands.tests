import test_tabs { BrowserTab, css, open_tab, role }
import ../figures
import ../job
import ../sample
import ../steps {
  assign, choose_command, choose_file, go_ahead, job_text, lid, open_figure, repeat_selection,
  rivet, saved_text, select, selected, start_over, tally, toolbar, use_list, working,
}

with test_tabs

test "a change is undone and redone, and outlasts a reload" {
  tab = open_tab("/")
  select(tab, [lid])
  assign(tab, "SD-412")
  tab.click("Assign")
  tab.click("Undo")
  expect tally(tab) == "44 of 48 pieces numbered" and tab.value("Part number") == ""
  expect tab.is_disabled("Undo")
  tab.click("Redo")
  tab.reload()
  expect tally(tab) == "45 of 48 pieces numbered"
}

test "undoing a group that's selected leaves nothing selected" {
  tab = open_tab("/")
  select(tab, [rivet])
  repeat_selection(tab, "6")
  tab.press("ctrl+z")
  expect tab.count(css(".halo")) == 9 and tab.is_visible("Click a piece to number it")
}

test "a blank drawing gets its row unit from the keyboard" {
  tab = open_tab("/")
  start_over(tab, "Start from a blank drawing")
  expect tally(tab) == "0 of 48 pieces numbered" and tab.is_visible("Disagreements (41)")
  tab.press("a")
  tab.press_in(css("#piece-{toolbar}"), "shift+enter")
  expect selected(tab) == 47
  tab.click("Every row")
  tab.press("enter")
  select(tab, [lid])
  tab.press("p")
  expect tab.is_focused("Part number") and tab.value("Part number") == ""
  assign(tab, "SD-412")
  expect working(tab) == "1 drawn × 6 rows = 6"
  tab.press("escape")
  expect selected(tab) == 0
}

test "a job is saved as a file and opened again, and another file is refused" {
  tab = open_tab("/")
  tab.type("Rows", "12")
  choose_command(tab, "Save the job as a file")
  start_over(tab, "Go back to the sample job")
  tab.add_file("other.json", "application/json", "[]".bytes)
  tab.type(css(".top input[type=file]"), "other.json")
  expect tab.is_visible("other.json isn't a job that this page saved.") and tab.value("Rows") == "6"
  choose_file(tab, tab.downloads()[0].body)
  go_ahead(tab)
  expect tab.value("Rows") == "12"
}

test "starting over only offers Undo if it changed something" {
  tab = open_tab("/")
  start_over(tab, "Go back to the sample job")
  expect tab.is_visible("This is the sample job.") and tab.is_disabled("Undo")
  start_over(tab, "Start from a blank drawing")
  expect tab.is_visible("The drawing is blank. Undo brings back what you had.")
  tab.click("Undo")
  expect tally(tab) == "44 of 48 pieces numbered"
}

test "damaged storage gives the sample, and says so" {
  tab = open_tab("/")
  tab.store(:local, "job", "\{")
  tab.reload()
  expect tally(tab) == "44 of 48 pieces numbered"
  expect tab.is_visible("Your saved work couldn't be read, so this is the sample job.")
}

test "a change that the browser can't keep is still shown, with a warning" {
  tab = open_tab("/")
  tab.set_storage_full(true)
  tab.type("Rows", "8")
  expect tab.value("Rows") == "8" and tab.has_text(css("body"), "Your changes couldn't be saved")
}

test "changes that the browser can't keep add up, and are saved once it can" {
  tab = open_tab("/")
  tab.type("Rows", "7")
  tab.set_storage_full(true)
  tab.type("Rows", "8")
  select(tab, [lid])
  assign(tab, "SD-412")
  tab.type("Rows", "9")
  tab.click("Undo")
  tab.set_storage_full(false)
  tab.click("Change it to HW-1025")
  tab.reload()
  expect tab.value("Rows") == "8" and tally(tab) == "45 of 48 pieces numbered"
}

fn is_asking(tab: BrowserTab) -> Bool { tab.is_visible("Replace the job in hand?") }

test "a blank drawing is asked about first, and the job can be saved from the question" {
  set_time_limit(120s)
  tab = open_figure(figures.finished())
  choose_command(tab, "Start from a blank drawing")
  expect tally(tab) == "48 of 48 pieces numbered" and is_asking(tab)
  if each("button", "key") == "button" { tab.click("Cancel") } else { tab.press("escape") }
  expect tally(tab) == "48 of 48 pieces numbered" and not is_asking(tab)
  tab.reload()
  expect tally(tab) == "48 of 48 pieces numbered"

  choose_command(tab, "Start from a blank drawing")
  tab.click(css("dialog button", text: "Save the job as a file"))
  go_ahead(tab)
  expect tally(tab) == "0 of 48 pieces numbered"
  tab.click("Undo")
  expect tally(tab) == "48 of 48 pieces numbered"
  tab.click("Redo")
  tab.reload()
  choose_file(tab, tab.downloads()[0].body)
  expect tally(tab) == "0 of 48 pieces numbered" and is_asking(tab)
  go_ahead(tab)
  expect steps.saved_figure(tab) == figures.finished() and tab.is_visible("Disagreements (2)")
}

test "going back to the sample is asked about first, but a file that isn't a job is just refused" {
  tab = open_figure(figures.finished())
  choose_command(tab, "Go back to the sample job")
  expect tally(tab) == "48 of 48 pieces numbered" and is_asking(tab)
  go_ahead(tab)
  expect tally(tab) == "44 of 48 pieces numbered"
  choose_file(tab, "hello".bytes)
  expect tab.is_visible("job.json isn't a job that this page saved.") and not is_asking(tab)
}

type Replacing = blank | sample_job | file

test "declining to replace the job keeps it, the selection and Undo, and can be asked again" {
  set_time_limit(120s)
  (tab, command) = (open_figure(figures.finished()), each(Replacing.all))
  for rows in ["7", "8"] { tab.type("Rows", rows) }
  tab.click("Undo")
  select(tab, [lid])
  before = saved_text(tab)
  for answer in ["Cancel", "escape", "Replace the job"] {
    expect saved_text(tab) == before and selected(tab) == 1
    expect tab.is_enabled("Undo") and tab.is_enabled("Redo") and not is_asking(tab)
    match command {
      :blank => choose_command(tab, "Start from a blank drawing")
      :sample_job => choose_command(tab, "Go back to the sample job")
      :file => choose_file(tab, job.to_json(work.sample_job()).bytes)
    }

    expect tab.has_text(css("dialog"), "The job in hand will be replaced.")
    expect tab.has_text(css("dialog"), "a reload ends Undo")
    if answer == "escape" { tab.press(answer) } else { tab.click(answer) }
  }

  expect tally(tab) == "{if command == :blank { 0 } else { 44 }} of 48 pieces numbered"
}

test "Enter declines a blank drawing, which keeps the list, while the sample brings its own" {
  set_time_limit(120s)
  tab = open_figure(figures.finished())
  choose_command(tab, "Start from a blank drawing")
  tab.press("enter")
  expect tally(tab) == "48 of 48 pieces numbered" and not is_asking(tab)

  tab.type("Rows", "8")
  use_list(tab, "Part,Qty\nFR-100,1")
  tab.click(role(:tab, "Drawing"))
  start_over(tab, "Start from a blank drawing")
  expect tab.value("Rows") == "6" and tab.texts(css(".findings .part")) == ["FR-100"]
  start_over(tab, "Go back to the sample job")
  expect tab.is_visible("Disagreements (9)") and saved_text(tab) == job_text(sample.half_done())
}

test "“?” lists the seven shortcuts, two of which undo and redo" {
  tab = open_figure(figures.finished())
  tab.press("?")
  expect tab.count(css("dialog dt")) == 7
  tab.click("Close")
  tab.type("Rows", "8")
  tab.press("ctrl+z")
  expect tab.value("Rows") == "6"
  tab.press("ctrl+shift+z")
  expect tab.value("Rows") == "8"
}

test "Undo goes back 200 changes, and no further" {
  set_time_limit(480s)
  tab = open_figure(figures.finished())
  for change in 0..201 { tab.type("Rows", "{7 + change % 2}") }
  for _ in 0..200 {
    expect tab.is_enabled("Undo")
    tab.click("Undo")
  }

  expect tab.is_disabled("Undo") and tab.value("Rows") == "7"
}
