// A group's form, left open while another tab works on the job.
import test_tabs { BrowserTab, css, open_tab }
import ../figures
import ../sample
import ../steps {
  assign, axle_bolt, blade, brush, dialog_alert, download, lid, make_kit, move_to, open_figure, rim,
  save_elsewhere, saved_figure, seal, select, select_group, shim, tire,
}

with test_tabs

const group_changed = "Another tab has changed this group. Cancel, and select it again."

// The download's lines for the seal, the meter wear kit and the brush.
fn wear_kit_lines(tab: BrowserTab) -> List<Text> {
  download(tab).lines()[14..=16].map(line => "{line}")
}

fn wear_kits(count: Int) -> List<Text> {
  [
    "14,SD-434,Meter seal,{count},No,Not sold alone. In kit 15 (KT-430).",
    "15,KT-430,Meter wear kit,{count},Yes,\"Includes refs 14, 16.\"",
    "16,SD-436,Meter brush,{count},No,Not sold alone. In kit 15 (KT-430).",
  ]
}

test "Repeat on a kit is refused once another tab has moved a piece into it" {
  set_time_limit(120s)
  (first, second) = (open_tab("/"), open_tab("/"))
  select_group(first, brush, "Meter wear kit")
  first.click("Repeat")
  select(second, [seal])
  move_to(second, "Meter wear kit")
  first.click("Save the group")
  expect wear_kit_lines(second) == wear_kits(6) and dialog_alert(first) == group_changed

  first.click("Cancel")
  select_group(first, brush, "Meter wear kit")
  steps.repeat_selection(first, "2")
  expect wear_kit_lines(first) == wear_kits(12)
}

test "Repeat on a kit is refused once another tab has taken a piece out, but not for other work" {
  set_time_limit(120s)
  (first, second) = (open_figure(figures.finished()), open_tab("/"))
  select_group(first, brush, "Meter wear kit")
  first.click("Repeat")
  if each("seal", "lid") == "seal" {
    select(second, [seal])
    move_to(second, "Row unit")
    first.click("Save the group")
    expect steps.working(second) == "1 drawn × 6 rows = 6" and dialog_alert(first) == group_changed
  } else {
    select(second, [lid])
    assign(second, "SD-413")
    first.click("Save the group")
    expect wear_kit_lines(first) == wear_kits(12) and download(first).contains("SD-413")
  }
}

test "a group that another tab has added to can't be repeated or made a kit" {
  set_time_limit(120s)
  (first, second) = (open_figure(figures.finished()), open_tab("/"))
  if each("Repeat", "Kit") == "Repeat" {
    select_group(first, blade, "Opener blade kit")
    first.click("Repeat")
    steps.add_unshown(second, "1", "HW-0200", "Opener blade kit")
  } else {
    select_group(first, shim, "Shim stack")
    first.click("Kit")
    first.type("Kit's part number", "KT-520")
    select(second, [axle_bolt])
    move_to(second, "Shim stack")
  }

  theirs = saved_figure(second)
  first.click("Save the group")
  expect dialog_alert(first) == group_changed and saved_figure(first) == theirs
}

test "Repeat on all of a kit's pieces is refused once they're only some of them" {
  set_time_limit(120s)
  (first, second) = (open_figure(figures.finished()), open_tab("/"))
  select(first, [seal, brush])
  first.click("Repeat")
  select(second, [lid])
  move_to(second, "Meter wear kit")
  theirs = saved_figure(second)
  first.click("Save the group")
  expect dialog_alert(first)
    == "Another tab has changed or removed “Meter wear kit”, so choose again."
  expect saved_figure(first) == theirs
}

// The new kit takes the id that the gauge wheel's group had.
fn swap_gauge_wheel_for_kit(tab: BrowserTab) {
  select_group(tab, tire, "Gauge wheel, each side")
  tab.click("Ungroup")
  select(tab, [lid])
  make_kit(tab, "KT-412")
}

test "a form that was left open doesn't change a kit that another tab has made since" {
  set_time_limit(120s)
  (first, second) = (open_tab("/"), open_tab("/"))
  select_group(first, tire, "Gauge wheel, each side")
  first.click("Change")
  swap_gauge_wheel_for_kit(second)
  first.click("Save the group")
  expect second.is_visible("1 piece, sold together as KT-412.")
}

type Meanwhile = rows_changed | ungrouped | swapped | made_a_kit | added_to

test "a form acts on what it was opened for, or says that it can't, whatever another tab does" {
  set_time_limit(240s)
  (button, meanwhile, is_heard) = (each("Change", "Repeat"), each(Meanwhile.all), each(true, false))
  var figure = sample.half_done()
  tab = open_tab("/")
  select_group(tab, tire, "Gauge wheel, each side")
  tab.click(button)
  tab.type("How many times", "5")
  if meanwhile is :ungrouped | :swapped { figure.apply(:ungroup(9)) }
  match meanwhile {
    :rows_changed => figure.apply(:set_rows(8))
    :ungrouped => {}
    :swapped => figure.apply(:add_group([lid], "Lid kit", :kit("KT-412")))
    :made_a_kit => figure.apply(:edit_group(9, "Wheel kit", :kit("KT-612")))
    :added_to => figure.apply(:move([:piece(lid)], 9, none))
  }

  save_elsewhere(tab, figure, is_heard: is_heard)
  tab.click("Save the group")
  is_refused = meanwhile != :rows_changed
  expect tab.count(css("dialog [role=alert]")) == Int(is_refused)
  if button == "Repeat" and not is_refused {
    figure.apply(:add_group([30, tire, rim, 33], "Repeated set", :repeated(5)))
  } else if not is_refused {
    figure.apply(:edit_group(9, "Gauge wheel, each side", :repeated(5)))
  }

  expect saved_figure(tab) == figure
}
