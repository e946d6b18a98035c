// What the author's work adds to the drawing: a balloon for each numbered piece and each kit, and a
// halo behind each group. What has nothing drawn gets neither.
import ../rules/assembly { Group, Item, Kind, Node, PartNumber }
import ../rules/balloons { Spot, sheet_height, sheet_width }
import ../rules/catalog
import ../rules/figure { Figure }
import ../rules/parts_list { PartsList }
import ./geometry { Point, Rectangle }
import ./planter

claim planter.pieces.size + figure.max_groups <= balloons.seat_count

// A tag stands this far out from its halo, and the places that it tries are at most a step apart.
const tag_offset = 6.0
const tag_step = 6.0

// It keeps this far from everything else, and further from pieces, tags and the edge if it can.
const tag_clearance = 3.0
const tag_room = Point(56, 23)
const tag_margin = 88.0

pub data Balloon { item: Item, part: PartNumber, callout: Int, center: Spot, tip: Spot }

pub fn balloons_for(work: Figure) -> List<Balloon> {
  // Each numbered piece and each kit that can be seen has one balloon, and nothing else has any.
  spec wanted = assembly.all_nodes(work.nodes)
    .filter(node => node.number() is not none and assembly.shows_something(node))
  claim result.size == wanted.size
  claim every i, balloon in result {
    balloon.item == wanted[i].item() and balloon.part == wanted[i].number()
  }

  claim every part: PartNumber {
    assembly.shows_part(work.nodes, part) == result.any(balloon => balloon.part == part)
  }

  claim every i, a in result {
    every j, b in result { i == j or balloons.are_apart(a.center, b.center) }
  }

  claim every balloon in result { balloons.is_on_sheet(balloon.center) }
  claim every a in result {
    every b in result { (a.callout == b.callout) == (a.part == b.part) }
  }

  claim every balloon in result { work.callout(balloon.part) == balloon.callout }

  numbered =
    assembly.flattened(work.nodes).filter(node => node.number() is not none and node.is_drawn())
  tips = numbered.map(leader_tip)
  centers = balloons.arrange(tips)
  List.filled_by(numbered.size, i => {
    part = numbered[i].number() else panic("these all have numbers")
    callout = work.callout(part) else panic("every part of a figure has a callout")
    Balloon { item: numbered[i].item(), part, callout, center: centers[i], tip: tips[i] }
  })
}

// The harm would be a customer hunting for a balloon that isn't there, or told that one isn't.
pub proof fn not_shown_means_no_balloon(work: Figure, list: PartsList) {
  claim if balloons_for(work) returns placed and catalog.lines(work, list) returns lines {
    every line in lines {
      if catalog.remarks(work, line) returns text {
        text.ends_with("Not shown.") != placed.any(balloon => balloon.callout == line.callout)
      }
    }
  }
}

// The parts as a reader meets them, going clockwise from the top left corner.
pub fn clockwise(placed: [Balloon]) -> List<PartNumber> {
  balloons.seats().filter_map(seat => placed.first_where(balloon => balloon.center == seat)?.part)
}

// A kit's leader ends on its halo, where that's nearest to an edge of the sheet.
fn leader_tip(node: Node) -> Spot {
  tip = match node {
    :piece(piece) => planter.pieces[piece.id].anchor
    :group(group) => geometry.padded(corners(group), reach(group)).min_by(distance_to_edge)
      else panic("it has a drawn piece")
  }

  Spot { x: tip.x.round().to_int_clamped(), y: tip.y.round().to_int_clamped() }
}

fn distance_to_edge(point: Point) -> F64 {
  min(min(point.x, F64(sheet_width) - point.x), min(point.y, F64(sheet_height) - point.y))
}

// A halo is `path`, drawn with a pen so wide that it shows `reach` beyond the pieces. Unlike a box
// around them, it takes in nothing that's merely nearby. `tag` is where a repeat is labeled.
pub data Halo { key id: Int, group: Group, path: Text, reach: F64, tag: Rectangle? }

// Outer groups come first, so that inner ones are painted over them.
pub fn halos(work: Figure, placed: [Balloon]) -> List<Halo> {
  groups = assembly.groups(work.nodes).filter(group => Node.group(group).is_drawn())

  // A small group has the fewest places for its tag, so it chooses first.
  var tags = Map<Int, Rectangle>()
  for group in groups.sorted_by(it => it.drawn_ids().size) {
    if group.kind is not :kit(_) { tags[group.id] = tag_place(group, placed, tags.values()) }
  }

  groups.map(group => Halo {
    id: group.id,
    group,
    path: halo_path(group),
    reach: reach(group),
    tag: tags.get(group.id),
  })
}

// What's wrong with a place for a tag, from the least to the worst.
type Flaw = nothing | tight | on_leader | on_piece_or_tag | among_balloons

// A tag goes as high on its halo as it can, among the places that have the least wrong with them.
// Its middle is on the halo's rim, or failing that, one of its round ends.
fn tag_place(group: Group, placed: [Balloon], other_tags: [Rectangle]) -> Rectangle {
  gap = reach(group) + tag_offset
  rim = group.drawn_ids()
    .flat_map(id => geometry.along(geometry.padded(planter.pieces[id].outline, gap), tag_step))
    .sorted_by(point => point.y)
  half_size = tag_size(group.kind) / 2.0
  to_end = half_size.x - half_size.y

  var flawed = List<(Flaw, Rectangle)>()
  for shift in [0.0, to_end, -to_end] {
    for point in rim {
      tag = Rectangle { center: point + Point(shift, 0), half_size }
      found = flaw(tag, placed, other_tags)
      if found == :nothing { return tag }
      flawed.push((found, tag))
    }
  }

  least =
    flawed.min_by(((found, tag)) => (Int(found), tag.center.y)) else panic("it has a drawn piece")
  least.1
}

fn tag_size(kind: Kind) -> Point {
  if kind == :every_row { Point(84, 20) } else { Point(42, 20) }
}

fn flaw(tag: Rectangle, placed: [Balloon], other_tags: [Rectangle]) -> Flaw {
  clear = tag.grown(tag_clearance)
  if min(distance_to_edge(clear.top_left()), distance_to_edge(clear.bottom_right()))
      < F64(balloons.ring_depth) {
    return :among_balloons
  }

  if planter.pieces.any(piece => clear.has(piece.anchor))
      or other_tags.any(it => clear.overlaps(it)) {
    return :on_piece_or_tag
  }

  if placed.any(it => clear.is_crossed_by(point_of(it.center), point_of(it.tip))) {
    return :on_leader
  }

  roomy = Rectangle { ..tag, half_size: tag_room }
  is_tight = distance_to_edge(tag.center) < tag_margin
    or planter.pieces.any(piece => roomy.has(piece.anchor))
    or other_tags.any(it => roomy.has(it.center))
  if is_tight { :tight } else { :nothing }
}

fn point_of(spot: Spot) -> Point { Point(F64(spot.x), F64(spot.y)) }

fn corners(group: Group) -> List<Point> {
  group.drawn_ids().flat_map(id => planter.pieces[id].outline)
}

// Each halo reaches a little past those within it, until it would get in the balloons' way.
fn reach(group: Group) -> F64 {
  inner = group.members
    .filter(node => node.is_drawn())
    .map(node => if node is :group(member) { reach(member) } else { 2.0 })
  min((inner.max() else 0.0) + 6.0, 26.0)
}

fn halo_path(group: Group) -> Text {
  outlines = group.drawn_ids().map(id => planter.pieces[id].outline)
  strokes = if group.kind == :every_row {
    outlines
  } else {
    outlines + bridges(outlines.map(geometry.center))
  }

  strokes.map(points => "M{geometry.svg_points(points)}Z").join("")
}

// Joins each point to the nearest one before it, so that scattered pieces read as one group.
fn bridges(points: [Point]) -> List<List<Point>> {
  var found = List<List<Point>>()
  for i, point in points {
    if points[..i].min_by(other => (other - point).length()) is some(nearest) {
      found.push([point, nearest])
    }
  }

  found
}
