import test_tabs { css, open_tab }
import ../steps { lit_callouts, move_to, repeat_selection }

with test_tabs

test "the sample's disagreements are all listed, and their balloons are flagged" {
  tab = open_tab("/")
  expect tab.texts(css(".findings .part"))
    == ["HW-1052", "SD-434", "SD-446", "HW-0406", "SD-412", "SD-455", "WH-652", "RC-712", "HW-1025"]
  expect tab.texts(css(".findings li p")) == [
    "The drawing has 24, but engineering doesn't list it.",
    "Engineering sells it only in KT-430, but it's drawn outside any kit.",
    "The drawing has 6, but engineering lists 8.",
    "The drawing has 12, but engineering lists 72, which is 6 times as many.",
    "Engineering lists 6, but nothing has this number.",
    "Engineering lists 6, but nothing has this number.",
    "Engineering lists 12, but nothing has this number.",
    "Engineering lists 6, but nothing has this number.",
    "Engineering lists 24, but nothing has this number.",
  ]
  expect tab.texts(css(".findings .callout:not(.missing)")) == ["9", "14", "19", "28"]
  expect tab.texts(css(".balloon.flagged")) == ["9", "9", "14", "19", "28"]
}

test "mending a typo keeps the part's callout" {
  tab = open_tab("/")
  tab.click("HW-1052 Pivot bolt")
  tab.click("Change it to HW-1025")
  expect lit_callouts(tab) == ["9", "9"] and tab.value("Part number") == "HW-1025"
}

test "unnumbered pieces can be stepped through, and skipped" {
  tab = open_tab("/")
  expect tab.is_visible("4 pieces have no part number.")
  for title in ["Hopper lid", "Closing wheel, 2 pieces", "Row cleaner wheel", "Hopper lid"] {
    tab.click("Select the next")
    expect tab.texts(css(".inspector h2")) == [title]
  }
}

test "working down the list leaves just the two questions for engineering" {
  set_time_limit(120s)
  tab = open_tab("/")
  for _ in 0..3 {
    tab.click("Select the next")
    tab.click(css(".guess"))
  }

  tab.click("Change it to HW-1025")
  tab.click("SD-434 Meter seal")
  move_to(tab, "Meter wear kit")
  tab.click("HW-0406 Rivet, 1/4 in")
  repeat_selection(tab, "6")
  expect tab.texts(css(".findings .title")) == ["SD-446 Knob", "SD-455 Drive chain, 64 link"]
}
