import test_tabs { BrowserTab, css, open_tab, wait }
import ../steps { lit_callouts }

with test_tabs

fn point_at(tab: BrowserTab, point: Point) {
  scale = tab.bounding_box(css("#backdrop")).width / F64(sheet_width)
  tab.point_at(css("#backdrop"), point.x * scale, point.y * scale)
}

fn sweep(tab: BrowserTab, from: Point, to: Point) {
  point_at(tab, from)
  tab.pointer_down()
  point_at(tab, to)
  tab.pointer_up()
}

test "a box selects, Shift adds another, and a click on the paper clears them" {
  set_time_limit(120s)
  tab = open_tab("/")
  sweep(tab, Point(740, 320), Point(560, 60))
  expect lit_callouts(tab) == ["11"] and tab.is_visible("2 pieces")
  tab.key_down("shift")
  sweep(tab, Point(200, 340), Point(305, 470))
  tab.key_up("shift")
  expect lit_callouts(tab) == ["9", "9", "11"] and tab.count(css(".marquee")) == 0
  sweep(tab, Point(1000, 60), Point(1001, 60))
  expect lit_callouts(tab) == []
}

test "when zoomed in, Shift draws the box, and a plain drag pans and keeps the selection" {
  set_time_limit(120s)
  tab = open_tab("/")
  tab.click("Zoom in")
  wait(1s)
  tab.key_down("shift")
  sweep(tab, Point(780, 410), Point(560, 480))
  tab.key_up("shift")
  expect lit_callouts(tab) == ["10"]
  before = tab.bounding_box(css("#backdrop")).x
  sweep(tab, Point(780, 410), Point(700, 410))
  expect lit_callouts(tab) == ["10"] and tab.bounding_box(css("#backdrop")).x < before
}
