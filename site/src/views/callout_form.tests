import test_tabs { css }
import ../figures
import ../steps {
  callout, click_breadcrumb, far_wheel, lid, lit_callouts, near_wheel, open_figure, panel_alert,
  saved_figure, seal, select, set_callout,
}

with test_tabs

test "only one numbered piece or a kit has the field" {
  tab = open_figure(figures.finished())
  select(tab, [seal])
  expect callout(tab) == "14"
  click_breadcrumb(tab, "Meter wear kit")
  expect callout(tab) == "15"
  click_breadcrumb(tab, "Row unit")
  expect not tab.is_visible("Set callout")
  select(tab, [far_wheel, near_wheel])
  expect not tab.is_visible("Set callout")
  select(tab, [lid])
  expect tab.is_visible("Set callout")
  tab.click("Remove the number")
  expect not tab.is_visible("Set callout")
}

test "anything but a whole number from 1 to 999 is refused, and so is another part's callout" {
  tab = open_figure(figures.finished())
  select(tab, [lid])
  for text in ["0", "1000", "1.5", "12A", ""] {
    set_callout(tab, text)
    expect panel_alert(tab) == "A callout is a whole number from 1 to 999."
  }

  set_callout(tab, "15")
  expect panel_alert(tab) == "KT-430 already has callout 15. Give that part another one first."
  expect lit_callouts(tab) == ["38"] and not tab.is_visible("Typed") and tab.is_disabled("Undo")
  expect saved_figure(tab) == figures.finished()
  set_callout(tab, "38")
  expect panel_alert(tab) == "" and callout(tab) == "38, typed"
}

test "identical pieces share a typed callout, and what was half typed doesn't follow the selection" {
  tab = open_figure(figures.finished())
  select(tab, [far_wheel])
  tab.type("Callout", "77")
  tab.press("enter")
  expect tab.count(css(".balloon", text: "77")) == 2
  tab.type("Callout", "5")
  select(tab, [near_wheel])
  expect callout(tab) == "77, typed"
  tab.click("Let the page choose")
  expect callout(tab) == "77" and not tab.is_visible("Let the page choose")
  tab.press("ctrl+z")
  expect callout(tab) == "77, typed"
}

test "the panel has room for all of an unshown piece's controls" {
  set_time_limit(120s)
  tab = open_figure(figures.finished())
  tab.resize(1280, 800)
  steps.add_unshown(tab, "1", "SD-455", "Row unit")
  set_callout(tab, "999")
  (panel, lists) = (tab.bounding_box(css(".inspector")), tab.bounding_box(css(".lists")))
  expect panel.y >= tab.bounding_box(css("aside")).y and panel.y + panel.height <= lists.y
}
