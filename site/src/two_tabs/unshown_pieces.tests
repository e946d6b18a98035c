// Adding or changing an unshown piece while another tab works on the job.
import test_tabs { css, open_tab }
import ../figures
import ../sample
import ../steps {
  assign, dialog_alert, fill_unshown, move_to, open_figure, rivet, save_elsewhere, saved_figure,
  unshown_in,
}

with test_tabs

type Meanwhile = added | ungrouped | swapped | swapped_for_its_like

test "the piece goes in the chosen group, or is refused, whatever another tab does" {
  set_time_limit(240s)
  (meanwhile, is_heard) = (each(Meanwhile.all), each(true, false))
  var figure = sample.half_done()
  tab = open_tab("/")
  fill_unshown(tab, "2", "MINE", "Shim stack")
  if meanwhile == :added {
    figure.apply(:add_unshown("THEIRS", 5, 7))
  } else {
    figure.apply(:ungroup(7))
  }

  if meanwhile == :swapped { figure.apply(:repeat_piece(rivet, "Rivets", 6)) }
  if meanwhile == :swapped_for_its_like { figure.apply(:repeat_piece(rivet, "Shim stack", 3)) }
  save_elsewhere(tab, figure, parts_csv: "", is_heard: is_heard)
  tab.click("Save the part")
  if meanwhile == :added {
    figure.apply(:add_unshown("MINE", 2, 7))
    expect tab.value("Part number") == "MINE"
  } else {
    expect dialog_alert(tab) == "Another tab has changed or removed “Shim stack”, so choose again."
  }

  expect saved_figure(tab) == figure
}

test "a piece that another tab adds doesn't take a removed one's place in the selection" {
  first = open_figure(figures.with_unshown())
  first.click("SD-446 Knob")
  first.click("Remove")
  steps.add_unshown(open_tab("/"), "5", "THEIRS", "No group")
  expect first.is_visible("THEIRS") and first.texts(css(".inspector h2")) == ["Knob"]
}

type Control = number | count | remove | move | repeat | kit

test "no control reaches a piece to which another tab has given the selected one's id" {
  set_time_limit(240s)
  (control, is_swapped) = (each(Control.all), each(true, false))
  var figure = figures.with_unshown()
  tab = open_figure(figure)
  tab.click("DC-1")
  if control == :repeat { tab.click("Repeat") }
  if control == :kit {
    tab.click("Kit")
    tab.type("Kit's part number", "KT-1")
  }

  if is_swapped { figure.apply(:remove_unshown(49)) }
  figure.apply(:add_unshown("THEIRS", 5, 2))

  // A form stays open when the tab hears of a change, and the inspector would follow it.
  save_elsewhere(tab, figure, is_heard: control is :repeat | :kit)
  match control {
    :number => assign(tab, "MINE")
    :count => {
      tab.type("Count", "7")
      tab.click("Set count")
    }
    :remove => tab.click("Remove")
    :move => move_to(tab, "No group")
    :repeat | :kit => tab.click("Save the group")
  }

  expect tab.is_visible("Another tab has changed or removed “DC-1”, so choose again.") == is_swapped
  expect (saved_figure(tab) == figure) == is_swapped and unshown_in(tab).has("5 THEIRS")
}

test "a group that another tab has renamed gives no total, until it's chosen again" {
  var figure = sample.half_done()
  tab = open_tab("/")
  fill_unshown(tab, "2", "MINE", "Shim stack")
  figure.apply(:edit_group(7, "Shims", :repeated(4)))
  save_elsewhere(tab, figure, is_heard: true)
  expect tab.is_visible("The part's total for the machine will be here.")
  for group in ["No group", "Shims"] { tab.type("Group", group) }
  expect tab.has_text(css(".total"), "The total of MINE would be 96.")
  tab.click("Save the part")
  expect unshown_in(tab) == ["2 MINE"]
}
