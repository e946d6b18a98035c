import test_tabs { css, open_tab, role }
import ./steps {
  assign, click_piece, far_wheel, lid, lit_callouts, near_wheel, panel_alert, selected, tally,
  toolbar,
}

with test_tabs

test "a first visit finds the planter partly numbered" {
  tab = open_tab("/")
  expect tally(tab) == "44 of 48 pieces numbered"
  expect tab.count(css(".piece.blank")) == 4 and tab.count(css(".balloon")) == 46
}

test "two pieces that are given one number share a callout" {
  tab = open_tab("/")
  click_piece(tab, far_wheel)
  expect lit_callouts(tab) == []
  tab.click("Use WH-652, Closing wheel")
  expect lit_callouts(tab) == ["38"]
  click_piece(tab, near_wheel)
  assign(tab, " wh-652")
  tab.click("Select all 2 alike")
  expect lit_callouts(tab) == ["38", "38"] and tally(tab) == "46 of 48 pieces numbered"
  tab.click("Remove the number")
  expect lit_callouts(tab) == [] and tally(tab) == "44 of 48 pieces numbered"
}

test "a number can be found by its description" {
  tab = open_tab("/")
  click_piece(tab, lid)
  tab.type("Part number", "hopper")
  expect tab.texts(css("[role=option]")) == ["SD-412 Hopper lid", "SD-410 Hopper, 1.6 bushel"]
  tab.click(role(:option, "SD-412 Hopper lid"))
  expect tab.attribute(css("#piece-16"), "aria-label") == "Hopper lid, SD-412"
}

test "a bad number or a kit's number is refused, with the reason" {
  tab = open_tab("/")
  click_piece(tab, lid)
  assign(tab, "SD 412")
  expect panel_alert(tab).contains("with no spaces")
  assign(tab, "KT-430")
  expect tab.is_visible("KT-430 can't be the number of both a kit and a single piece.")
  expect tally(tab) == "44 of 48 pieces numbered"
}

test "what was half typed doesn't follow the selection" {
  tab = open_tab("/")
  click_piece(tab, lid)
  tab.type("Part number", "SD-4")
  click_piece(tab, far_wheel)
  expect tab.value("Part number") == ""
  click_piece(tab, toolbar)
  expect tab.value("Part number") == "FR-100"
}

test "several pieces can be selected with the switch or the keys" {
  tab = open_tab("/")
  tab.press_in(css("#piece-0"), "enter")
  tab.press_in(css("#piece-1"), "shift+enter")
  expect selected(tab) == 2
  tab.click("Select several")
  click_piece(tab, lid)
  expect selected(tab) == 3
  click_piece(tab, toolbar)
  expect selected(tab) == 2
  tab.click("Clear the selection")
  expect selected(tab) == 0
}

test "every screen fits a phone, where a tap selects a piece" {
  set_time_limit(120s)
  tab = test_tabs.open_blank_tab()
  tab.add_touch_screen()
  tab.resize(390, 800)
  tab.visit("/")
  tab.tap(css("#piece-{lid}"))
  expect selected(tab) == 1
  for screen in Screen.all {
    tab.click(role(:tab, screen.title))
    expect not tab.overflows_horizontally(css("html"))
      and not tab.overflows_horizontally(css(".screen"))
  }
}

test "Enter after a search takes the match, and not the word that was typed" {
  tab = open_tab("/")
  steps.select(tab, [lid])
  tab.type("Part number", "lid")
  tab.press("enter")
  expect tab.attribute(css("#piece-16"), "aria-label") == "Hopper lid, SD-412"
  tab.press("n")
  expect tab.texts(css(".inspector h2")) == ["Closing wheel, 2 pieces"]
}

test "Escape closes the suggestions before it clears the selection" {
  tab = open_tab("/")
  steps.select(tab, [lid])
  tab.type("Part number", "lid")
  tab.press("escape")
  expect selected(tab) == 1
  tab.press("escape")
  expect selected(tab) == 0
}

test "random use doesn't break the page" {
  set_time_limit(240s)
  open_tab("/").run_random_steps(80)
}
