// Where leaders run and end, judged by what's painted there. This reads the SVG's own points, and
// shares no geometry with the code that chooses the places.
import ../figures { Edits }
import ../rules/balloons
import ../rules/crossings { do_cross }
import ../rules/figure { Figure }
import ../sample
import ./geometry { Point, Rectangle }
import ./halo { Halo, halos_for }
import ./overlay
import ./planter
import ./tag { tags_for }

// With its white edge.
const dot_radius = 3.3

// A polygon that's filled or a line that isn't, drawn with a pen that shows `spread` to each side.
data Paint { points: List<Point>, is_filled: Bool, spread: F64, low: Point, high: Point }

fn paint(svg_points: Str, is_filled: Bool, spread: F64) -> Paint {
  numbers = svg_points.replace(",", " ").words().list().filter_map(word => word.to_float())
  points = numbers.chunks(2).map(pair => Point(pair[0], pair[1]))
  (xs, ys) = (points.map(it => it.x).sorted(), points.map(it => it.y).sorted())
  (low, high) = (Point(xs[0], ys[0]), Point(xs[xs.size - 1], ys[ys.size - 1]))
  Paint { points, is_filled, spread, low, high }
}

// Whether there's any of it within `radius` of the point.
fn Paint.touches(self, point: Point, radius: F64) -> Bool {
  limit = @spread + radius
  if not point.is_between(@low - Point(limit, limit), @high + Point(limit, limit)) { return false }
  var is_inside = false
  for i in 0..@points.size - Int(not @is_filled) {
    (a, b) = (@points[i] - point, @points[(i + 1) % @points.size] - point)
    is_beside = a.dot(b - a) < 0.0 and b.dot(b - a) > 0.0
    if is_beside and a.cross(b).abs() <= limit * (b - a).length() { return true }
    if min(a.length(), b.length()) <= limit { return true }
    if (a.y > 0.0) != (b.y > 0.0) and a.cross(b) / (b.y - a.y) > 0.0 { is_inside = not is_inside }
  }

  @is_filled and is_inside
}

const ink: List<List<Paint>> = planter.pieces.map(piece => piece.facets.map(facet => {
  paint(
    facet.points,
    not facet.tone.is_stroke(),
    if facet.tone == :wire_edge { 3.25 } else { 0.55 },
  )
}))

// Back to front.
fn pieces_at(point: Point, radius: F64) -> List<Int> {
  planter.pieces.map(it => it.id).filter(id => ink[id].any(it => it.touches(point, radius)))
}

// Each halo's group and paint, back to front.
type Washes = List<(Int, List<Paint>)>

// The rim is 1 wide.
fn washes(halos: [Halo]) -> Washes {
  halos.map(halo => {
    paths = halo.path.replace("M", "").split('Z').list().filter(it => not it.is_empty())
    (halo.id, paths.map(it => paint(it, true, halo.reach + 1.0)))
  })
}

fn point_at(spot: balloons.Spot) -> Point { Point(F64(spot.x), F64(spot.y)) }

// The group whose halo is in front, anywhere within `radius` of the point.
fn halo_at(painted: Washes, point: Point, radius: F64) -> Int? {
  painted.last_where(((_, wash)) => wash.any(it => it.touches(point, radius)))?.0
}

// Tries every other pixel of a kit's halo for a place where a dot would have `spare` around it.
fn has_room(painted: Washes, kit: Int, spare: F64) -> Bool {
  for patch in painted.first_where(it => it.0 == kit)?.1 else [] {
    (low, high) = (patch.low - Point(27, 27), patch.high + Point(27, 27))
    for x in low.x.to_int_clamped(48, 1192)..high.x.to_int_clamped(48, 1192) by 2 {
      for y in low.y.to_int_clamped(48, 832)..high.y.to_int_clamped(48, 832) by 2 {
        point = Point(F64(x), F64(y))
        if patch.touches(point, -1.0)
            and halo_at(painted, point, dot_radius + spare) == kit
            and pieces_at(point, dot_radius + spare).is_empty() {
          return true
        }
      }
    }
  }

  false
}

// Returns the kits whose leaders end on a piece, having checked that it's their own, and that they
// had to.
fn kits_that_point_at_pieces(figure: Figure) -> List<Int> {
  placed = overlay.balloons_for(figure)
  halos = halos_for(figure)
  (painted, tags) = (washes(halos), tags_for(halos, placed))
  var found = List<Int>()
  for balloon in placed {
    tip = point_at(balloon.tip)
    touched = pieces_at(tip, dot_radius)
    match balloon.item {
      :piece(id) => expect touched == [id]
      :group(id) => if touched.is_empty() {
        expect halo_at(painted, tip, 0.0) == id
      } else {
        expect touched.filter(piece => not (figure.group(id)?.drawn_ids() else []).has(piece)) == []
        expect not has_room(painted, id, 2.0)
        found.push(id)
      }
    }

    near = Rectangle { center: tip, half_size: Point(17, 17) }.grown(dot_radius)
    expect not placed.any(it => near.has(point_at(it.center)))
    expect not tags.any(it => it.box.has(tip))
  }

  found
}

// A tip is rounded to a whole pixel.
fn expect_anchored_and_uncrossed(figure: Figure) {
  placed = overlay.balloons_for(figure)
  for i, balloon in placed {
    if balloon.item is :piece(id) {
      expect (point_at(balloon.tip) - planter.pieces[id].anchor).length() < 1.0
    }

    expect not placed[..i].any(it => do_cross((it.center, it.tip), (balloon.center, balloon.tip)))
  }
}

test "each piece's leader ends on it, and no leaders cross" (edits: Edits) {
  set_time_limit(120s)
  expect_anchored_and_uncrossed(figures.edited(edits))
}

test "on the fullest sheets, each piece's leader ends on it, and no leaders cross" {
  set_time_limit(120s)
  figure = figures.fullest(each(false, true))
  expect overlay.balloons_for(figure).size == 88
  expect_anchored_and_uncrossed(figure)
}

// A halo's round corners are drawn as short lines.
test "a kit's leader ends on its halo's rim when some of that is in view" {
  set_time_limit(120s)
  var rivets = figures.finished()
  rivets.apply(:repeat_piece(29, "Set", 2))
  figure =
    each(sample.half_done(), figures.fullest(false), figures.with_kit(rivets, [29], "KT-600"))
  expect_anchored_and_uncrossed(figure)
  placed = overlay.balloons_for(figure)
  for halo in halos_for(figure).filter(it => it.group.kind is :kit(_)) {
    tip = placed.first_where(it => it.item == :group(halo.id))?.tip else panic("it has no balloon")
    outlines = halo.group.drawn_ids()
      .map(id => paint(geometry.svg_points(planter.pieces[id].outline), true, halo.reach))
    expect outlines.any(it => it.touches(point_at(tip), 1.5))
    expect not outlines.any(it => it.touches(point_at(tip), -1.5))
  }
}

// The finished sample, with a piece repeated `depth` times over, and then made a kit.
fn with_kit_of(id: Int, depth: Int) -> Figure {
  var figure = figures.finished()
  for _ in 0..depth { figure.apply(:repeat_piece(id, "Set", 2)) }
  figures.with_kit(figure, [id], "KT-600")
}

test "a kit of any one piece points at its halo if there's room, however many groups it holds" {
  set_time_limit(240s)
  depth = each(0..5)

  // Some pieces are in a group of their own already. A fifth halo is no wider than the fourth.
  expect kits_that_point_at_pieces(with_kit_of(each(0..48), depth)).is_empty() or depth >= 3
}

test "no leader ends on a piece or a halo that its balloon doesn't stand for" (edits: Edits) {
  set_time_limit(120s)
  _ = kits_that_point_at_pieces(figures.edited(edits))
}

test "on the fullest sheets, no leader ends on what its balloon doesn't stand for" {
  set_time_limit(120s)
  _ = kits_that_point_at_pieces(figures.fullest(each(false, true)))
}

test "a kit's leader keeps off its neighbors, though they have the widest halos and their labels" {
  set_time_limit(240s)
  id = each(0..48)
  var figure = with_kit_of(id, each(0, 3))
  nearest = planter.pieces.sorted_by(it => (it.anchor - planter.pieces[id].anchor).length())
  for other in nearest[1..5] {
    for _ in 0..4 { figure.apply(:repeat_piece(other.id, "Set", 2)) }
  }

  _ = kits_that_point_at_pieces(figure)
}

test "a kit whose pieces are under wider halos points at the part of its own that joins them" {
  var figure = figures.finished()
  for id in [16, 46] {
    for _ in 0..4 { figure.apply(:repeat_piece(id, "Set", 2)) }
  }

  expect kits_that_point_at_pieces(figures.with_kit(figure, [16, 46], "KT-600")) == []
}
