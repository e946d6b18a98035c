// Where the "×" label on each repeated group's halo goes. A kit has a balloon instead.
import ../rules/assembly { Group, Kind }
import ../rules/balloons
import ./geometry { Point, Rectangle }
import ./halo { Halo }
import ./overlay { Balloon }
import ./planter
import ./sheet { distance_to_edge, point_of }

// A tag stands this far out from its halo, and the places that it tries are at most a step apart.
const tag_offset = 6.0
const tag_step = 6.0

// It keeps this far from everything else, and further from pieces, tags and the edge if it can.
const tag_clearance = 3.0
const tag_room = Point(56, 23)
const tag_margin = 88.0

// `id` is that of the group, and of its halo.
pub data Tag { key id: Int, group: Group, box: Rectangle }

pub fn tags_for(halos: [Halo], placed: [Balloon]) -> List<Tag> {
  // A small group has the fewest places for its tag, so it chooses first.
  var boxes = Map<Int, Rectangle>()
  for halo in halos.sorted_by(it => it.group.drawn_ids().size) {
    if halo.group.kind is not :kit(_) { boxes[halo.id] = tag_place(halo, placed, boxes.values()) }
  }

  halos.filter_map(it => some(Tag { id: it.id, group: it.group, box: try boxes.get(it.id) }))
}

// What's wrong with a place for a tag, from the least to the worst.
type Drawback = nothing | tight | on_leader | on_piece_or_tag | on_kit_dot | among_balloons

// A tag goes as high on its halo as it can, among the places that have the least wrong with them.
// Its middle is on the halo's rim, or failing that, one of its round ends.
fn tag_place(halo: Halo, placed: [Balloon], other_tags: [Rectangle]) -> Rectangle {
  gap = halo.reach + tag_offset
  rim = halo.group.drawn_ids()
    .flat_map(id => geometry.along(geometry.padded(planter.pieces[id].outline, gap), tag_step))
    .sorted_by(point => point.y)
  half_size = tag_size(halo.group.kind) / 2.0
  to_end = half_size.x - half_size.y

  var rejected = List<(Drawback, Rectangle)>()
  for shift in [0.0, to_end, -to_end] {
    for point in rim {
      tag = Rectangle { center: point + Point(shift, 0), half_size }
      found = drawback(tag, placed, other_tags)
      if found == :nothing { return tag }
      rejected.push((found, tag))
    }
  }

  least =
    rejected.min_by(((found, tag)) => (Int(found), tag.center.y)) else panic("it has a drawn piece")
  least.1
}

fn tag_size(kind: Kind) -> Point {
  if kind == :every_row { Point(84, 20) } else { Point(42, 20) }
}

fn drawback(tag: Rectangle, placed: [Balloon], other_tags: [Rectangle]) -> Drawback {
  clear = tag.grown(tag_clearance)
  if min(distance_to_edge(clear.top_left()), distance_to_edge(clear.bottom_right()))
      < F64(balloons.ring_depth) {
    return :among_balloons
  }

  if placed.any(it => it.item is :group(_) and clear.has(point_of(it.tip))) { return :on_kit_dot }
  if planter.pieces.any(piece => clear.has(piece.anchor))
      or other_tags.any(it => clear.overlaps(it)) {
    return :on_piece_or_tag
  }

  if placed.any(it => clear.is_crossed_by(point_of(it.center), point_of(it.tip))) {
    return :on_leader
  }

  roomy = Rectangle { ..tag, half_size: tag_room }
  is_tight = distance_to_edge(tag.center) < tag_margin
    or planter.pieces.any(piece => roomy.has(piece.anchor))
    or other_tags.any(it => roomy.has(it.center))
  if is_tight { :tight } else { :nothing }
}
