// Forms that are left open while another tab works on the job.
import test_tabs { BrowserTab, css, open_tab }
import ./figures
import ./sample
import ./steps {
  assign, axle_bolt, blade, brush, dialog_alert, download, lid, move_to, open_figure,
  open_list_form, saved_figure, seal, select, select_group, shim,
}

with test_tabs

const group_changed = "Another tab has changed this group. Cancel, and select it again."

// The download's lines for the seal, the meter wear kit and the brush.
fn wear_kit_lines(tab: BrowserTab) -> List<Text> {
  download(tab).lines()[14..=16].map(line => "{line}")
}

fn wear_kits(count: Int) -> List<Text> {
  [
    "14,SD-434,Meter seal,{count},No,Not sold alone. In kit 15 (KT-430).",
    "15,KT-430,Meter wear kit,{count},Yes,\"Includes refs 14, 16.\"",
    "16,SD-436,Meter brush,{count},No,Not sold alone. In kit 15 (KT-430).",
  ]
}

test "Repeat on a kit is refused once another tab has moved a piece into it" {
  set_time_limit(120s)
  (first, second) = (open_tab("/"), open_tab("/"))
  select_group(first, brush, "Meter wear kit")
  first.click("Repeat")
  select(second, [seal])
  move_to(second, "Meter wear kit")
  first.click("Save the group")
  expect wear_kit_lines(second) == wear_kits(6) and dialog_alert(first) == group_changed

  first.click("Cancel")
  select_group(first, brush, "Meter wear kit")
  steps.repeat_selection(first, "2")
  expect wear_kit_lines(first) == wear_kits(12)
}

test "it's refused once another tab has taken a piece out, but not for work elsewhere" {
  set_time_limit(120s)
  (first, second) = (open_figure(figures.finished()), open_tab("/"))
  select_group(first, brush, "Meter wear kit")
  first.click("Repeat")
  if each("seal", "lid") == "seal" {
    select(second, [seal])
    move_to(second, "Row unit")
    first.click("Save the group")
    expect steps.working(second) == "1 drawn × 6 rows = 6" and dialog_alert(first) == group_changed
  } else {
    select(second, [lid])
    assign(second, "SD-413")
    first.click("Save the group")
    expect wear_kit_lines(first) == wear_kits(12) and download(first).contains("SD-413")
  }
}

test "a group that another tab has added to can't be repeated or made a kit" {
  set_time_limit(120s)
  (first, second) = (open_figure(figures.finished()), open_tab("/"))
  if each("Repeat", "Kit") == "Repeat" {
    select_group(first, blade, "Opener blade kit")
    first.click("Repeat")
    steps.add_unshown(second, "1", "HW-0200", "Opener blade kit")
  } else {
    select_group(first, shim, "Shim stack")
    first.click("Kit")
    first.type("Kit's part number", "KT-520")
    select(second, [axle_bolt])
    move_to(second, "Shim stack")
  }

  theirs = saved_figure(second)
  first.click("Save the group")
  expect dialog_alert(first) == group_changed and saved_figure(first) == theirs
}

test "Repeat on all of a kit's pieces is refused once they're only some of them" {
  set_time_limit(120s)
  (first, second) = (open_figure(figures.finished()), open_tab("/"))
  select(first, [seal, brush])
  first.click("Repeat")
  select(second, [lid])
  move_to(second, "Meter wear kit")
  theirs = saved_figure(second)
  first.click("Save the group")
  expect dialog_alert(first)
    == "Another tab has changed or removed “Meter wear kit”, so choose again."
  expect saved_figure(first) == theirs
}

fn with_six_knobs() -> Text { sample.parts_csv.replace("Knob,8", "Knob,6") }

test "the list's form is refused once another tab has changed the list, and keeps its text" {
  set_time_limit(120s)
  (first, second) = (open_figure(figures.finished()), open_tab("/"))
  open_list_form(first)
  steps.use_list(second, with_six_knobs())
  mine = first.value("Parts list text").replace("Shank", "Shank casting")
  first.type("Parts list text", mine)
  first.click("Use this list")
  expect dialog_alert(first).starts_with("Another tab has changed the list since this form opened.")
  expect first.value("Parts list text") == mine

  for label in ["Cancel", "Drawing"] { first.click(css("button", text: label)) }
  expect first.is_visible("Disagreements (1)")
  open_list_form(first)
  expect first.value("Parts list text") == with_six_knobs()
}

test "another tab's work on the drawing doesn't block the list's form" {
  set_time_limit(120s)
  (first, second) = (open_figure(figures.finished()), open_tab("/"))
  open_list_form(first)
  select(second, [lid])
  assign(second, "SD-413")
  first.type("Parts list text", with_six_knobs())
  first.click("Use this list")
  expect first.count(css("dialog")) == 0 and second.is_visible("Disagreements (3)")
  expect second.value("Part number") == "SD-413"
}
