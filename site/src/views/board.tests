import test_tabs { css, open_tab, role }
import ../drawing/planter
import ../figures { Edits }
import ../rules/assembly
import ../rules/figure { Figure }
import ../steps { open_figure, rivet, select }

with test_tabs

test "no two balloons overlap on the screen, and no tag covers one" {
  set_time_limit(120s)
  tab = open_tab("/")
  boxes = tab.bounding_boxes(css(".balloon, .tag"))
  expect boxes.size == 46 + 7
  for i, a in boxes {
    for b in boxes[..i] {
      expect a.x + a.width <= b.x
        or b.x + b.width <= a.x
        or a.y + a.height <= b.y
        or b.y + b.height <= a.y
    }
  }
}

// Measures what the browser has painted on the editor's sheet, and then on the catalog's.
fn expect_balloons_painted_apart(figure: Figure) {
  tab = open_figure(figure)
  callouts = assembly.flattened(figure.nodes)
    .filter_map(node => some("{try figure.callout(try node.number())}"))
  for (screen, sheet) in [("Drawing", css("#sheet")), ("Catalog page", css(".plate"))] {
    tab.click(role(:tab, screen))
    expect tab.texts(css(".balloon")) == callouts
    (paper, boxes) = (tab.bounding_box(sheet), tab.bounding_boxes(css(".balloon")))
    expect boxes.size == callouts.size
    for i, box in boxes {
      expect box.width > 10.0 and not boxes[..i].any(other => other.overlaps(box))
      expect paper.x <= box.x and box.x + box.width <= paper.x + paper.width
      expect paper.y <= box.y and box.y + box.height <= paper.y + paper.height
    }
  }

  tab.close()
}

test "on the fullest sheets, every balloon is painted on the paper and clear of the others" {
  set_time_limit(120s)
  expect_balloons_painted_apart(figures.fullest(each(false, true)))
}

// Each job takes seconds in Chromium, so this is one that has had every kind of edit.
test "after every kind of edit, each balloon is painted on the paper and clear of the others" {
  set_time_limit(120s)
  edits: Edits = [
    :erase(0), :number(16, 1), :number(41, 2), :number(42, 2), :kit(41, 42, 1), :kit(5, 6, 2),
    :ungroup(5), :move(19, 8), :repeat(29, 29, 3), :rows(2),
  ]
  expect_balloons_painted_apart(figures.edited(edits))
}

test "a leader runs from a balloon to its own piece" {
  set_time_limit(120s)
  tab = open_tab("/")
  select(tab, [rivet])
  (leader, balloon) = (css(".leader.lit line"), css(".balloon.lit circle"))
  expect tab.attribute(leader, "x1") == tab.attribute(balloon, "cx")
  expect tab.attribute(leader, "y1") == tab.attribute(balloon, "cy")
  dot = tab.bounding_box(css(".leader.lit circle"))
  piece = tab.bounding_box(css("#piece-{rivet}"))
  expect piece.x < dot.x < piece.x + piece.width and piece.y < dot.y < piece.y + piece.height
}

test "where a piece's leader ends, no other piece is in front of it" {
  set_time_limit(240s)
  tab = open_tab("/")
  for piece in planter.pieces {
    tab.point_at(css("#sheet"), piece.anchor.x, piece.anchor.y)
    expect tab.attribute(css(".piece:hover"), "id") == "piece-{piece.id}"
  }
}

test "a kit's balloon selects the kit, and a tag selects its group" {
  set_time_limit(120s)
  tab = open_tab("/")
  tab.click(css(".balloon", text: "24"))
  expect tab.is_visible("4 pieces, sold together as KT-510.")
  tab.click(css(".tag", text: "× 6 rows"))
  expect tab.is_visible("46 pieces, repeated for every row.")
}
