import test_tabs { css, open_tab }
import ../steps { rivet, select }

with test_tabs

test "no two balloons overlap on the screen, and no tag covers one" {
  set_time_limit(120s)
  tab = open_tab("/")
  boxes = tab.bounding_boxes(css(".balloon, .tag"))
  expect boxes.size == 46 + 7
  for i, a in boxes {
    for b in boxes[..i] {
      expect a.x + a.width <= b.x
        or b.x + b.width <= a.x
        or a.y + a.height <= b.y
        or b.y + b.height <= a.y
    }
  }
}

test "a leader runs from a balloon to its own piece" {
  set_time_limit(120s)
  tab = open_tab("/")
  select(tab, [rivet])
  (leader, balloon) = (css(".leader.lit line"), css(".balloon.lit circle"))
  expect tab.attribute(leader, "x1") == tab.attribute(balloon, "cx")
  expect tab.attribute(leader, "y1") == tab.attribute(balloon, "cy")
  dot = tab.bounding_box(css(".leader.lit circle"))
  piece = tab.bounding_box(css("#piece-{rivet}"))
  expect piece.x < dot.x < piece.x + piece.width and piece.y < dot.y < piece.y + piece.height
}

test "a kit's balloon selects the kit, and a tag selects its group" {
  set_time_limit(120s)
  tab = open_tab("/")
  tab.click(css(".balloon", text: "24"))
  expect tab.is_visible("4 pieces, sold together as KT-510.")
  tab.click(css(".tag", text: "× 6 rows"))
  expect tab.is_visible("46 pieces, repeated for every row.")
}
