// What the author's work adds to the drawing: a balloon for each numbered piece and each kit, and a
// halo behind each group.
import ../rules/assembly { Group, Item, Node, PartNumber }
import ../rules/balloons { Spot, sheet_height, sheet_width }
import ../rules/figure { Figure }
import ./geometry { Point }
import ./planter

claim planter.pieces.size + figure.max_groups <= balloons.seat_count

const tag_margin = 88.0
const tag_room = Point(56, 23)

pub data Balloon { item: Item, part: PartNumber, callout: Int, center: Spot, tip: Spot }

pub fn balloons_for(work: Figure) -> List<Balloon> {
  claim every i, a in result {
    every j, b in result { i == j or balloons.are_apart(a.center, b.center) }
  }

  claim every a in result {
    every b in result { (a.callout == b.callout) == (a.part == b.part) }
  }

  claim every balloon in result { work.callout(balloon.part) == balloon.callout }

  numbered = assembly.flattened(work.nodes).filter(node => node.number() is not none)
  tips = numbered.map(leader_tip)
  centers = balloons.arrange(tips)
  List.filled_by(numbered.size, i => {
    part = numbered[i].number() else panic("these all have numbers")
    callout = work.callout(part) else panic("every part of a figure has a callout")
    Balloon { item: numbered[i].item(), part, callout, center: centers[i], tip: tips[i] }
  })
}

// The parts as a reader meets them, going clockwise from the top left corner.
pub fn clockwise(placed: [Balloon]) -> List<PartNumber> {
  balloons.seats().filter_map(seat => placed.first_where(balloon => balloon.center == seat)?.part)
}

// A kit's leader ends on its halo, where that's nearest to an edge of the sheet.
fn leader_tip(node: Node) -> Spot {
  tip = match node {
    :piece(piece) => planter.pieces[piece.id].anchor
    :group(group) => geometry.padded(corners(group), reach(group)).min_by(distance_to_edge)
      else panic("no group is empty")
  }

  Spot { x: tip.x.round().to_int_clamped(), y: tip.y.round().to_int_clamped() }
}

fn distance_to_edge(point: Point) -> F64 {
  min(min(point.x, F64(sheet_width) - point.x), min(point.y, F64(sheet_height) - point.y))
}

// A halo is `path`, drawn with a pen so wide that it shows `reach` beyond the pieces. Unlike a box
// around them, it takes in nothing that's merely nearby. `tag` is where a repeat is labeled.
pub data Halo { key id: Int, group: Group, path: Text, reach: F64, tag: Point? }

// Outer groups come first, so that inner ones are painted over them.
pub fn halos(work: Figure) -> List<Halo> {
  var found = List<Halo>()
  for group in assembly.groups(work.nodes) {
    tag = if group.kind is :kit(_) {
      none
    } else {
      tag_place(group, found.filter_map(halo => halo.tag))
    }

    found.push(Halo { id: group.id, group, path: halo_path(group), reach: reach(group), tag })
  }

  found
}

// A tag goes as high on its halo as it can without covering a balloon, a piece or another tag.
fn tag_place(group: Group, other_tags: [Point]) -> Point? {
  obstacles = planter.pieces.map(piece => piece.anchor) + other_tags
  places = group.piece_ids()
    .flat_map(id => geometry.padded(planter.pieces[id].outline, reach(group) + 6.0))
  places.min_by(place => {
    is_in_the_way = distance_to_edge(place) < tag_margin
      or obstacles.any(it => it.is_between(place - tag_room, place + tag_room))
    (is_in_the_way, place.y)
  })
}

fn corners(group: Group) -> List<Point> {
  group.piece_ids().flat_map(id => planter.pieces[id].outline)
}

// Each halo reaches a little past those within it, until it would get in the balloons' way.
fn reach(group: Group) -> F64 {
  inner = group.members.map(node => if node is :group(member) { reach(member) } else { 2.0 })
  min((inner.max() else 0.0) + 6.0, 26.0)
}

fn halo_path(group: Group) -> Text {
  outlines = group.piece_ids().map(id => planter.pieces[id].outline)
  strokes = if group.kind == :every_row {
    outlines
  } else {
    outlines + bridges(outlines.map(geometry.center))
  }

  strokes.map(points => "M{geometry.svg_points(points)}Z").join("")
}

// Joins each point to the nearest one before it, so that scattered pieces read as one group.
fn bridges(points: [Point]) -> List<List<Point>> {
  var found = List<List<Point>>()
  for i, point in points {
    if points[..i].min_by(other => (other - point).length()) is some(nearest) {
      found.push([point, nearest])
    }
  }

  found
}
