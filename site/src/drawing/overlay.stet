// What the author's work adds to the drawing: a balloon for each numbered piece and each kit, and a
// halo behind each group. What has nothing drawn gets neither.
import ../rules/assembly { Group, Item, Kind, Node, PartNumber }
import ../rules/balloons { Spot, sheet_height, sheet_width }
import ../rules/catalog
import ../rules/figure { Figure }
import ../rules/flaws
import ../rules/parts_list { PartsList }
import ./geometry { Point, Rectangle }
import ./planter

claim planter.pieces.size + flaws.max_groups <= balloons.seat_count

// A tag stands this far out from its halo, and the places that it tries are at most a step apart.
const tag_offset = 6.0
const tag_step = 6.0

// It keeps this far from everything else, and further from pieces, tags and the edge if it can.
const tag_clearance = 3.0
const tag_room = Point(56, 23)
const tag_margin = 88.0

// A leader's dot has this radius. A kit's stays this far from each piece's outline, which leaves
// room for the thickest line. The places that it tries are at most a step apart.
const dot_radius = 3.3
const dot_clearance = 7.0
const dot_step = 2.0

// A halo's or a balloon's outline shows this far beyond it.
const rim_width = 1.0

pub data Balloon { item: Item, part: PartNumber, callout: Int, center: Spot, tip: Spot }

pub fn balloons_for(figure: Figure) -> List<Balloon> {
  // Each numbered piece and each kit that can be seen has one balloon, and nothing else has any.
  spec wanted = assembly.all_nodes(figure.nodes)
    .filter(node => node.number() is not none and assembly.shows_something(node))
  claim result.size == wanted.size
  claim every i, balloon in result {
    balloon.item == wanted[i].item() and balloon.part == wanted[i].number()
  }

  claim every part: PartNumber {
    assembly.shows_part(figure.nodes, part) == result.any(balloon => balloon.part == part)
  }

  claim every i, a in result {
    every j, b in result { i == j or balloons.are_apart(a.center, b.center) }
  }

  claim every balloon in result { balloons.is_on_sheet(balloon.center) }
  claim every a in result {
    every b in result { (a.callout == b.callout) == (a.part == b.part) }
  }

  claim every balloon in result { figure.callout(balloon.part) == balloon.callout }

  numbered =
    assembly.flattened(figure.nodes).filter(node => node.number() is not none and node.is_drawn())
  on_kits = kit_tips(figure)
  tips = numbered.map(node => leader_tip(node, on_kits))
  centers = balloons.arrange(tips)
  List.filled_by(numbered.size, i => {
    part = numbered[i].number() else panic("these all have numbers")
    callout = figure.callout(part) else panic("every part of a figure has a callout")
    Balloon { item: numbered[i].item(), part, callout, center: centers[i], tip: tips[i] }
  })
}

// The harm would be a customer hunting for a balloon that isn't there, or told that one isn't.
pub proof fn not_shown_means_no_balloon(figure: Figure, list: PartsList) {
  claim if balloons_for(figure) returns placed and catalog.lines(figure, list) returns lines {
    every line in lines {
      if catalog.remarks(figure, line) returns text {
        text.ends_with("Not shown.") != placed.any(balloon => balloon.callout == line.callout)
      }
    }
  }
}

// The parts as a reader meets them, going clockwise from the top left corner.
pub fn clockwise(placed: [Balloon]) -> List<PartNumber> {
  balloons.seats().filter_map(seat => placed.first_where(balloon => balloon.center == seat)?.part)
}

fn leader_tip(node: Node, on_kits: Map<Int, Spot>) -> Spot {
  match node {
    :piece(piece) => spot_of(planter.pieces[piece.id].anchor)
    :group(group) => on_kits[group.id]
  }
}

// Something that's painted over a halo, and how far a dot's middle has to stay from it.
data Cover { points: List<Point>, bounds: Rectangle, gap: F64 }

fn Cover.new(stroke: Stroke, gap: F64) -> Cover {
  Cover { points: stroke.points(), bounds: geometry.bounds(stroke.points()), gap }
}

fn Cover.hides(self, point: Point) -> Bool {
  @bounds.grown(@gap).has(point) and geometry.is_near(point, @points, @gap)
}

// Goes through the halos from front to back, gathering what's painted over each.
fn kit_tips(figure: Figure) -> Map<Int, Spot> {
  outlines = planter.pieces.map(piece => Stroke.outline(piece.id))
  var covers = Map.of(outlines, outline => (outline, Cover(outline, dot_clearance)))
  var tips = Map<Int, Spot>()
  for group in reverse with_halos(figure) {
    if group.kind is :kit(_) { tips[group.id] = kit_tip(group, covers) }
    gap = reach(group) + rim_width + dot_radius
    for stroke in strokes(group) {
      edit cover = covers.get_or_insert(stroke, Cover(stroke, gap))
      cover.gap = max(cover.gap, gap)
    }
  }

  tips
}

// A kit's leader ends where its halo can be seen, as near to an edge of the sheet as it can. It
// tries around the pieces, from the rim inward, and then between them. If all of that is hidden, it
// ends on one of the kit's own pieces.
fn kit_tip(kit: Group, covers: Map<Stroke, Cover>) -> Spot {
  all = strokes(kit)
  for tried in [all.filter(it => it is :outline(_)), all.filter(it => it is :bridge(_, _))] {
    var gap = reach(kit)
    while gap > 0.0 {
      places = tried
        .filter(stroke => (covers.get(stroke)?.gap else 0.0) <= gap)
        .flat_map(stroke => geometry.along(geometry.padded(stroke.points(), gap), dot_step))
        .sorted_by(distance_to_edge)
        .map(spot_of)
      if places.first_where(place => is_in_view(point_of(place), covers)) is some(tip) {
        return tip
      }

      gap -= dot_step
    }
  }

  anchors = kit.drawn_ids().map(id => planter.pieces[id].anchor)
  spot_of(anchors.min_by(distance_to_edge) else panic("it has a drawn piece"))
}

fn is_in_view(dot: Point, covers: Map<Stroke, Cover>) -> Bool {
  distance_to_edge(dot) > F64(balloons.ring_depth) + rim_width + dot_radius
    and not covers.any((_, cover) => cover.hides(dot))
}

fn distance_to_edge(point: Point) -> F64 {
  min(min(point.x, F64(sheet_width) - point.x), min(point.y, F64(sheet_height) - point.y))
}

// A halo is `path`, drawn with a pen so wide that it shows `reach` beyond the pieces. Unlike a box
// around them, it takes in nothing that's merely nearby. `tag` is where a repeat is labeled.
pub data Halo { key id: Int, group: Group, path: Text, reach: F64, tag: Rectangle? }

// Outer groups come first, so that inner ones are painted over them.
fn with_halos(figure: Figure) -> List<Group> {
  assembly.groups(figure.nodes).filter(group => Node.group(group).is_drawn())
}

pub fn halos(figure: Figure, placed: [Balloon]) -> List<Halo> {
  groups = with_halos(figure)

  // A small group has the fewest places for its tag, so it chooses first.
  var tags = Map<Int, Rectangle>()
  for group in groups.sorted_by(it => it.drawn_ids().size) {
    if group.kind is not :kit(_) { tags[group.id] = tag_place(group, placed, tags.values()) }
  }

  groups.map(group => Halo {
    id: group.id,
    group,
    path: halo_path(group),
    reach: reach(group),
    tag: tags.get(group.id),
  })
}

// What's wrong with a place for a tag, from the least to the worst.
type Flaw = nothing | tight | on_leader | on_piece_or_tag | on_kit_dot | among_balloons

// A tag goes as high on its halo as it can, among the places that have the least wrong with them.
// Its middle is on the halo's rim, or failing that, one of its round ends.
fn tag_place(group: Group, placed: [Balloon], other_tags: [Rectangle]) -> Rectangle {
  gap = reach(group) + tag_offset
  rim = group.drawn_ids()
    .flat_map(id => geometry.along(geometry.padded(planter.pieces[id].outline, gap), tag_step))
    .sorted_by(point => point.y)
  half_size = tag_size(group.kind) / 2.0
  to_end = half_size.x - half_size.y

  var flawed = List<(Flaw, Rectangle)>()
  for shift in [0.0, to_end, -to_end] {
    for point in rim {
      tag = Rectangle { center: point + Point(shift, 0), half_size }
      found = flaw(tag, placed, other_tags)
      if found == :nothing { return tag }
      flawed.push((found, tag))
    }
  }

  least =
    flawed.min_by(((found, tag)) => (Int(found), tag.center.y)) else panic("it has a drawn piece")
  least.1
}

fn tag_size(kind: Kind) -> Point {
  if kind == :every_row { Point(84, 20) } else { Point(42, 20) }
}

fn flaw(tag: Rectangle, placed: [Balloon], other_tags: [Rectangle]) -> Flaw {
  clear = tag.grown(tag_clearance)
  if min(distance_to_edge(clear.top_left()), distance_to_edge(clear.bottom_right()))
      < F64(balloons.ring_depth) {
    return :among_balloons
  }

  if placed.any(it => it.item is :group(_) and clear.has(point_of(it.tip))) { return :on_kit_dot }
  if planter.pieces.any(piece => clear.has(piece.anchor))
      or other_tags.any(it => clear.overlaps(it)) {
    return :on_piece_or_tag
  }

  if placed.any(it => clear.is_crossed_by(point_of(it.center), point_of(it.tip))) {
    return :on_leader
  }

  roomy = Rectangle { ..tag, half_size: tag_room }
  is_tight = distance_to_edge(tag.center) < tag_margin
    or planter.pieces.any(piece => roomy.has(piece.anchor))
    or other_tags.any(it => roomy.has(it.center))
  if is_tight { :tight } else { :nothing }
}

fn point_of(spot: Spot) -> Point { Point(F64(spot.x), F64(spot.y)) }

fn spot_of(point: Point) -> Spot {
  Spot { x: point.x.round().to_int_clamped(), y: point.y.round().to_int_clamped() }
}

// Each halo reaches a little past those within it, until it would get in the balloons' way.
fn reach(group: Group) -> F64 {
  inner = group.members
    .filter(node => node.is_drawn())
    .map(node => if node is :group(member) { reach(member) } else { 2.0 })
  min((inner.max() else 0.0) + 6.0, 26.0)
}

// A halo is drawn around its pieces' outlines, and along bridges between their middles.
type Stroke = outline(Int) | bridge(Int, Int)

const middles: List<Point> = planter.pieces.map(piece => geometry.center(piece.outline))

fn Stroke.points(self) -> List<Point> {
  match self {
    :outline(id) => planter.pieces[id].outline
    :bridge(from, to) => [middles[from], middles[to]]
  }
}

fn strokes(group: Group) -> List<Stroke> {
  ids = group.drawn_ids()
  outlines = ids.map(id => Stroke.outline(id))
  if group.kind == :every_row { outlines } else { outlines + bridges(ids) }
}

fn halo_path(group: Group) -> Text {
  strokes(group).map(stroke => "M{geometry.svg_points(stroke.points())}Z").join("")
}

// Joins each piece to the nearest one before it, so that scattered pieces read as one group.
fn bridges(ids: [Int]) -> List<Stroke> {
  var found = List<Stroke>()
  for i, id in ids {
    if ids[..i].min_by(other => (middles[other] - middles[id]).length()) is some(nearest) {
      found.push(:bridge(id, nearest))
    }
  }

  found
}
