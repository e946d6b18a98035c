import test_tabs { BoundingBox, css, open_tab, role }
import ../drawing/geometry { Point }

with test_tabs

fn middle(box: BoundingBox) -> Point { Point(box.x + box.width / 2.0, box.y + box.height / 2.0) }

test "on a first visit, no tag covers a leader or a balloon" {
  set_time_limit(120s)
  tab = open_tab("/")
  tab.click(role(:tab, each("Drawing", "Catalog page")))
  tags = tab.bounding_boxes(css(".tag"))
  balloons = tab.bounding_boxes(css(".balloon"))
  dots = tab.bounding_boxes(css(".leader circle"))
  expect tags.size == 7 and balloons.size == 46 and dots.size == 46
  for tag in tags {
    expect not balloons.any(it => it.overlaps(tag)) and not dots.any(it => it.overlaps(tag))
    (corner, opposite) = (Point(tag.x, tag.y), Point(tag.x + tag.width, tag.y + tag.height))
    for i, dot in dots {
      (from, to) = (middle(balloons[i]), middle(dot))
      for step in 0..=400 {
        expect not (from + (to - from) * (F64(step) / 400.0)).is_between(corner, opposite)
      }
    }
  }
}
