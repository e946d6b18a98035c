// Whether a refusal is shown in its form or in a toast, when another tab has been at work.
import test_tabs { BrowserTab }
import ../figures
import ../steps {
  assign, lid, open_figure, panel_alert, save_elsewhere, select, set_callout, toasts,
}

with test_tabs

fn is_in_form(tab: BrowserTab, message: Str) -> Bool {
  panel_alert(tab) == message and toasts(tab).is_empty()
}

fn is_in_toast(tab: BrowserTab, message: Str) -> Bool {
  toasts(tab) == [message] and panel_alert(tab).is_empty()
}

// The lid is selected, and another tab has changed the rows.
fn with_rows_changed(is_heard: Bool) -> BrowserTab {
  var theirs = figures.finished()
  tab = open_figure(theirs)
  select(tab, [lid])
  theirs.apply(:set_rows(8))
  save_elsewhere(tab, theirs, is_heard: is_heard)
  tab
}

test "a part number's refusal stays in its form, though it brings in another tab's work" {
  tab = with_rows_changed(each(true, false))
  assign(tab, "KT-430")
  expect is_in_form(tab, "KT-430 can't be the number of both a kit and a single piece.")
  expect tab.value("Rows") == "8"
}

test "a callout's refusal goes to a toast just when it brings in another tab's work" {
  is_heard = each(true, false)
  tab = with_rows_changed(is_heard)
  set_callout(tab, "15")
  taken = "KT-430 already has callout 15. Give that part another one first."
  expect if is_heard { is_in_form(tab, taken) } else { is_in_toast(tab, taken) }
}

test "a number or a count for a piece that another tab has removed is refused by a toast" {
  var theirs = figures.with_unshown()
  tab = open_figure(theirs)
  tab.click("DC-1")
  theirs.apply(:remove_unshown(49))
  save_elsewhere(tab, theirs)
  tab.click(each("Assign", "Set count"))
  expect is_in_toast(tab, "Another tab has changed or removed “DC-1”, so choose again.")
}
