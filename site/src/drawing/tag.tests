import ../figures { Edits }
import ../rules/balloons { Spot }
import ../rules/figure { Change, Figure }
import ../sample
import ./halo { halos_for }

// A tag as it's painted, with `spare` added on every side. This is worked out apart from the code.
fn covers(group: Group, center: Point, point: Point, spare: F64) -> Bool {
  (point.x - center.x).abs() <= half_width(group) + spare
    and (point.y - center.y).abs() <= 10.0 + spare
}

fn half_width(group: Group) -> F64 {
  if group.kind == :every_row { 42.0 } else { 21.0 }
}

fn dots_between(from: Point, to: Point) -> List<Point> {
  steps = (to - from).length().to_int_clamped(0, 2000) / 2 + 1
  List.filled_by(steps + 1, step => from + (to - from) * (F64(step) / F64(steps)))
}

fn point_at(spot: Spot) -> Point { Point(F64(spot.x), F64(spot.y)) }

// There's room if the tag would fit, with a little to spare, anywhere around one of its pieces,
// with its middle or either end on the rim.
fn has_room(halo: Halo, all: [Tag], ink: [Point]) -> Bool {
  (spare, to_end) = (8.0, half_width(halo.group) - 10.0)
  inset = Point(42.0 + half_width(halo.group) + spare, 52.0 + spare)
  for id in halo.group.drawn_ids() {
    rim = geometry.padded(planter.pieces[id].outline, halo.reach + 6.0)
    for i, corner in rim {
      dots = dots_between(corner, rim[(i + 1) % rim.size])
      for place in [-to_end, 0.0, to_end].flat_map(x => geometry.shifted(dots, x, 0.0)) {
        is_taken = ink.any(dot => covers(halo.group, place, dot, spare))
          or planter.pieces.any(piece => covers(halo.group, place, piece.anchor, spare))
          or all.any(
            other => other.id != halo.id
              and (other.box.center.x - place.x).abs()
                <= half_width(halo.group) + half_width(other.group) + spare
              and (other.box.center.y - place.y).abs() <= 20.0 + spare
          )
        if not is_taken and place.is_between(inset, Point(1240, 880) - inset) { return true }
      }
    }
  }

  false
}

// Returns the groups whose tags cover a leader, having checked that none of them needed to.
fn cramped_tags(figure: Figure) -> List<Int> {
  (placed, halos) = (overlay.balloons_for(figure), halos_for(figure))
  all = tags_for(halos, placed)
  ink = placed.flat_map(it => dots_between(point_at(it.center), point_at(it.tip)))
  var cramped = List<Int>()
  for halo in halos {
    expect all.count(it => it.id == halo.id) == Int(halo.group.kind is not :kit(_))
    tag = all.first_where(it => it.id == halo.id)?.box.center else continue
    expect not placed.any(it => covers(halo.group, tag, point_at(it.center), 16.0))
    if ink.any(dot => covers(halo.group, tag, dot, 0.0)) {
      expect not has_room(halo, all, ink)
      cramped.push(halo.id)
    }
  }

  cramped
}

test "a tag never covers a balloon, and only covers a leader if it has no room" (edits: Edits) {
  set_time_limit(120s)
  _ = cramped_tags(figures.edited(edits))
}

test "there's room to repeat any one piece of a finished drawing, but for the upper nut" {
  set_time_limit(120s)
  var figure = sample.half_done()
  figure.apply(:set_number([16, 41, 42, 46], "A"))
  (id, added) = (each(0..48), figure.unused_group_id())
  figure.apply(each(Change.repeat_piece(id, "Set", 6), :add_group([id], "Set", :repeated(6))))

  // Leaders pass close by on both sides of that one.
  expect cramped_tags(figure) == if id == 5 { [added] } else { [] }
}
