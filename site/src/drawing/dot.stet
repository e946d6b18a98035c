// Where each leader's dot goes. A piece has a fixed place for it, but a kit's is searched for.
import ../rules/assembly { Group, Node }
import ../rules/balloons { Spot }
import ../rules/figure { Figure }
import ./geometry { Point, Rectangle }
import ./halo { Stroke, reach_of, rim_width, strokes }
import ./planter
import ./sheet { distance_to_edge, point_of, spot_of }

// views/artwork paints a dot with this radius, and a white edge that's half outside it.
pub const ink_radius = 2.8
pub const edge_width = 1.0
const dot_radius = ink_radius + edge_width / 2.0

// A kit's dot stays this far from each piece's outline, which leaves room for the thickest line.
// The places that it tries are at most a step apart.
const dot_clearance = 7.0
const dot_step = 2.0

// Returns the tip of each node's leader. Each has to be a piece or a kit that can be seen.
pub fn tips(figure: Figure, nodes: [Node]) -> List<Spot> {
  on_kits = kit_tips(figure)
  nodes.map(node => match node {
    :piece(piece) => spot_of(planter.pieces[piece.id].anchor)
    :group(kit) => on_kits[kit.id]
  })
}

// Something that's painted over a halo, and how far a dot's middle has to stay from it.
data Cover { points: List<Point>, bounds: Rectangle, gap: F64 }

fn Cover.new(stroke: Stroke, gap: F64) -> Cover {
  Cover { points: stroke.points(), bounds: geometry.bounds(stroke.points()), gap }
}

fn Cover.hides(self, point: Point) -> Bool {
  @bounds.grown(@gap).has(point) and geometry.is_near(point, @points, @gap)
}

// Goes through the halos from front to back, gathering what's painted over each.
fn kit_tips(figure: Figure) -> Map<Int, Spot> {
  outlines = planter.pieces.map(piece => Stroke.outline(piece.id))
  var covers = Map.of(outlines, outline => (outline, Cover(outline, dot_clearance)))
  var found = Map<Int, Spot>()
  for group in reverse halo.back_to_front(figure) {
    if group.kind is :kit(_) { found[group.id] = kit_tip(group, covers) }
    gap = reach_of(group) + rim_width + dot_radius
    for stroke in strokes(group) {
      edit cover = covers.get_or_insert(stroke, Cover(stroke, gap))
      cover.gap = max(cover.gap, gap)
    }
  }

  found
}

// A kit's leader ends where its halo can be seen, as near to an edge of the sheet as it can. It
// tries around the pieces, from the rim inward, and then between them. If all of that is hidden, it
// ends on one of the kit's own pieces.
fn kit_tip(kit: Group, covers: Map<Stroke, Cover>) -> Spot {
  all = strokes(kit)
  for tried in [all.filter(it => it is :outline(_)), all.filter(it => it is :bridge(_, _))] {
    var gap = reach_of(kit)
    while gap > 0.0 {
      // A stroke whose own cover reaches past this gap hides the places around it, so leaving it
      // out saves trying each of them.
      places = tried
        .filter(stroke => (covers.get(stroke)?.gap else 0.0) <= gap)
        .flat_map(stroke => geometry.along(geometry.padded(stroke.points(), gap), dot_step))
        .sorted_by(distance_to_edge)
        .map(spot_of)
      if places.first_where(place => is_in_view(point_of(place), covers)) is some(tip) {
        return tip
      }

      gap -= dot_step
    }
  }

  anchors = kit.drawn_ids().map(id => planter.pieces[id].anchor)
  spot_of(anchors.min_by(distance_to_edge) else panic("it has a drawn piece"))
}

fn is_in_view(dot: Point, covers: Map<Stroke, Cover>) -> Bool {
  distance_to_edge(dot) > F64(balloons.ring_depth + balloons.outline_reach) + dot_radius
    and not covers.any((_, cover) => cover.hides(dot))
}
