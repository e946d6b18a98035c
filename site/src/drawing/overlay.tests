import ../figures { Edits }
import ../rules/builders { kit, repeated, unshown }
import ../rules/figure { Change }
import ../sample

test "each numbered piece and each kit has a balloon, whose leader ends on it" {
  placed = balloons_for(sample.half_done())
  expect placed.count(it => it.item is :piece(_)) == 44
    and placed.count(it => it.item is :group(_)) == 2
  toolbar = placed.first_where(it => it.part == "FR-100") else panic("no toolbar")
  expect toolbar.tip == Spot { x: 290, y: 130 } and toolbar.center.y == 26
  expect balloons_for(sample.blank()) == []
}

test "the three axle bolts share a callout" {
  bolts = balloons_for(sample.half_done()).filter(it => it.item is :piece(28 | 44 | 47))
  expect bolts.size == 3 and bolts.all(it => it.callout == bolts[0].callout)
}

test "a halo reaches past those within it" {
  reaches = Map.of(halos(sample.half_done(), []), halo => (halo.group.name, halo.reach))
  expect reaches["Row unit"] > reaches["Opener, each side"] > reaches["Shim stack"]
}

test "what isn't shown adds no balloon, halo or tag, and moves none" {
  plain = sample.half_done()
  var nodes = copy plain.nodes
  hidden = kit("K", [repeated(2, [unshown(3, "A", id: 48)], id: 20)], id: 21)
  if edit nodes[1] is :group(ends) { ends.members.extend([hidden, unshown(1, "FR-104", id: 49)]) }
  (figure, placed) = (Figure(6, nodes), balloons_for(plain))
  expect balloons_for(figure).map(it => (it.item, it.center, it.tip))
    == placed.map(it => (it.item, it.center, it.tip))
  expect halos(figure, placed).map(it => (it.id, it.path, it.reach, it.tag))
    == halos(plain, placed).map(it => (it.id, it.path, it.reach, it.tag))
}

// A tag as it's painted, with `spare` added on every side. This is worked out apart from the code.
fn covers(group: Group, center: Point, point: Point, spare: F64) -> Bool {
  (point.x - center.x).abs() <= half_width(group) + spare
    and (point.y - center.y).abs() <= 10.0 + spare
}

fn half_width(group: Group) -> F64 {
  if group.kind == :every_row { 42.0 } else { 21.0 }
}

fn dots_between(from: Point, to: Point) -> List<Point> {
  steps = (to - from).length().to_int_clamped(0, 2000) / 2 + 1
  List.filled_by(steps + 1, step => from + (to - from) * (F64(step) / F64(steps)))
}

fn point_at(spot: Spot) -> Point { Point(F64(spot.x), F64(spot.y)) }

// There's room if the tag would fit, with a little to spare, anywhere around one of its pieces,
// with its middle or either end on the rim.
fn has_room(halo: Halo, all: [Halo], ink: [Point]) -> Bool {
  (spare, to_end) = (8.0, half_width(halo.group) - 10.0)
  inset = Point(42.0 + half_width(halo.group) + spare, 52.0 + spare)
  for id in halo.group.drawn_ids() {
    rim = geometry.padded(planter.pieces[id].outline, halo.reach + 6.0)
    for i, corner in rim {
      dots = dots_between(corner, rim[(i + 1) % rim.size])
      for place in [-to_end, 0.0, to_end].flat_map(x => geometry.shifted(dots, x, 0.0)) {
        is_taken = ink.any(dot => covers(halo.group, place, dot, spare))
          or planter.pieces.any(piece => covers(halo.group, place, piece.anchor, spare))
          or all.any(
            other => other.id != halo.id
              and other.tag?.center is some(tag)
              and (tag.x - place.x).abs()
                <= half_width(halo.group) + half_width(other.group) + spare
              and (tag.y - place.y).abs() <= 20.0 + spare
          )
        if not is_taken and place.is_between(inset, Point(1240, 880) - inset) { return true }
      }
    }
  }

  false
}

// Returns the groups whose tags cover a leader, having checked that none of them needed to.
fn cramped_tags(figure: Figure) -> List<Int> {
  placed = balloons_for(figure)
  all = halos(figure, placed)
  ink = placed.flat_map(it => dots_between(point_at(it.center), point_at(it.tip)))
  var cramped = List<Int>()
  for halo in all {
    expect (halo.tag is none) == (halo.group.kind is :kit(_))
    tag = halo.tag?.center else continue
    expect not placed.any(it => covers(halo.group, tag, point_at(it.center), 16.0))
    if ink.any(dot => covers(halo.group, tag, dot, 0.0)) {
      expect not has_room(halo, all, ink)
      cramped.push(halo.id)
    }
  }

  cramped
}

test "a tag never covers a balloon, and only covers a leader if it has no room" (edits: Edits) {
  set_time_limit(120s)
  _ = cramped_tags(figures.edited(edits))
}

test "there's room to repeat any one piece of a finished drawing, but for the upper nut" {
  set_time_limit(120s)
  var figure = sample.half_done()
  figure.apply(:set_number([16, 41, 42, 46], "A"))
  (id, added) = (each(0..48), figure.unused_group_id())
  figure.apply(each(Change.repeat_piece(id, "Set", 6), :add_group([id], "Set", :repeated(6))))

  // Leaders pass close by on both sides of that one.
  expect cramped_tags(figure) == if id == 5 { [added] } else { [] }
}
