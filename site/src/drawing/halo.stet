// The patch of color behind each group that has something drawn in it.
import ../rules/assembly { Group, Node }
import ../rules/figure { Figure }
import ./geometry { Point }
import ./planter

// The innermost halo reaches this far past its pieces, and each one around it goes a step further.
// They stop growing at the fourth level, or they would get in the balloons' way.
const least_reach = 8.0
const reach_step = 6.0
const most_reach = least_reach + 3.0 * reach_step

// A halo's outline shows this far beyond its reach. views/artwork paints it so.
pub const rim_width = 1.0

// A halo is `path`, drawn with a pen so wide that it shows `reach` beyond the pieces. Unlike a box
// around them, it takes in nothing that's merely nearby.
pub data Halo { key id: Int, group: Group, path: Text, reach: F64 }

pub fn halos_for(figure: Figure) -> List<Halo> {
  back_to_front(figure)
    .map(group => Halo { id: group.id, group, path: halo_path(group), reach: reach_of(group) })
}

// The groups that have halos. Outer ones come first, so that inner ones are painted over them.
pub fn back_to_front(figure: Figure) -> List<Group> {
  assembly.groups(figure.nodes).filter(group => Node.group(group).is_drawn())
}

pub fn reach_of(group: Group) -> F64 {
  needed = group.members
    .filter(node => node.is_drawn())
    .map(node => if node is :group(inner) { reach_of(inner) + reach_step } else { least_reach })
  min(needed.max() else least_reach, most_reach)
}

// A halo is drawn around its pieces' outlines, and along bridges between their middles.
pub type Stroke = outline(Int) | bridge(Int, Int)

const middles: List<Point> = planter.pieces.map(piece => geometry.center(piece.outline))

pub fn Stroke.points(self) -> List<Point> {
  match self {
    :outline(id) => planter.pieces[id].outline
    :bridge(from, to) => [middles[from], middles[to]]
  }
}

pub fn strokes(group: Group) -> List<Stroke> {
  ids = group.drawn_ids()
  outlines = ids.map(id => Stroke.outline(id))
  if group.kind == :every_row { outlines } else { outlines + bridges(ids) }
}

fn halo_path(group: Group) -> Text {
  strokes(group).map(stroke => "M{geometry.svg_points(stroke.points())}Z").join("")
}

// Joins each piece to the nearest one before it, so that scattered pieces read as one group.
fn bridges(ids: [Int]) -> List<Stroke> {
  var found = List<Stroke>()
  for i, id in ids {
    if ids[..i].min_by(other => (middles[other] - middles[id]).length()) is some(nearest) {
      found.push(:bridge(id, nearest))
    }
  }

  found
}
