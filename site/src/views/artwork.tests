import test_tabs { BoundingBox, BrowserTab, css, open_tab, role }
import ../drawing/geometry { Point }
import ../figures
import ../steps { make_kit, rivet }

with test_tabs

fn middle(box: BoundingBox) -> Point { Point(box.x + box.width / 2.0, box.y + box.height / 2.0) }

test "on a first visit, no tag covers a leader or a balloon" {
  set_time_limit(120s)
  tab = open_tab("/")
  tab.click(role(:tab, each("Drawing", "Catalog page")))
  tags = tab.bounding_boxes(css(".tag"))
  balloons = tab.bounding_boxes(css(".balloon"))
  dots = tab.bounding_boxes(css(".leader circle"))
  expect tags.size == 7 and balloons.size == 46 and dots.size == 46
  for tag in tags {
    expect not balloons.any(it => it.overlaps(tag)) and not dots.any(it => it.overlaps(tag))
    (corner, opposite) = (Point(tag.x, tag.y), Point(tag.x + tag.width, tag.y + tag.height))
    for i, dot in dots {
      (from, to) = (middle(balloons[i]), middle(dot))
      for step in 0..=400 {
        expect not (from + (to - from) * (F64(step) / 400.0)).is_between(corner, opposite)
      }
    }
  }
}

fn dot_of(tab: BrowserTab, callout: Str) -> Point {
  at = tab.texts(css(".balloon")).find(callout) else panic("no such balloon")
  dot = css(".leader:nth-child({at + 1} of .leader) circle")
  place = ["cx", "cy"].filter_map(name => tab.attribute(dot, name)?.to_float())
  Point(place[0], place[1])
}

test "the leader of a kit of rivets doesn't end on the axle bolt or the hub cap beside them" {
  set_time_limit(120s)
  tab = steps.open_figure(figures.finished())
  steps.select(tab, [rivet])
  steps.repeat_selection(tab, "2")
  steps.select(tab, [rivet])
  make_kit(tab, "KT-600")
  expect steps.remarks(tab) == "Not sold alone. In kit 24 (KT-510). Includes ref 28 (×12)."

  dot = dot_of(tab, "41")
  for point in geometry.shifted(geometry.circle(3.3, corners: 8), dot.x, dot.y) {
    tab.point_at(css("#sheet"), point.x, point.y)
    expect tab.count(css(".piece:hover")) == 0
  }

  tab.click("Catalog page")
  expect dot_of(tab, "41") == dot
}
