// What the author has said about a drawing: each piece's part number, and the groups that it's in.
// It's a tree, so no group can be inside itself.
import json { Json }

pub const max_times = 999
pub const max_rows = 64

// Numbers are kept in capitals, so that "hx-10" and "HX-10" are the same part.
pub type PartNumber = Text where 1 <= it.size <= 24 and it.bytes.all(is_number_character)
pub type Times = Int where 1 <= it <= max_times
pub type Rows = Int where 1 <= it <= max_rows

pub type Kind = every_row | repeated(Times) | kit(PartNumber)

// A drawn piece's id is its place in the drawing's list of pieces. One that isn't shown has some
// other id, and stands for `unshown_count` of its part.
pub data Piece { id: Int, number: PartNumber? = none, unshown_count: Times? = none }
  where unshown_count is none or number is not none

pub data Group { id: Int, name: Text, kind: Kind, members: List<Node> }
pub type Node = piece(Piece) | group(Group)
pub Node is Json { tag = :member("type") }

fn is_number_character(byte: u8) -> Bool { byte is 'A'..='Z' | '0'..='9' | '-' | '.' | '/' | '_' }

pub fn part_number(typed: Str) -> PartNumber? { PartNumber.of(typed.trim().upper_ascii()) }

pub fn times(typed: Str) -> Times? { Times.of(try typed.trim().to_int()) }

pub fn Piece.is_drawn(self) -> Bool { @unshown_count is none }

// How many of its part a node is, in one copy of the group around it.
pub fn Node.count(self) -> Times {
  if self is :piece(piece) { piece.unshown_count else 1 } else { 1 }
}

pub fn Node.is_drawn(self) -> Bool {
  claim result == shows_something(self)

  match self {
    :piece(piece) => piece.is_drawn()
    :group(group) => group.members.any(member => member.is_drawn())
  }
}

// It's a drawn piece, or has one at some depth.
pub spec fn shows_something(node: Node) -> Bool {
  match node {
    :piece(piece) => piece.unshown_count is none
    :group(group) => group.members.count(member => shows_something(member)) > 0
  }
}

// How many of a group there are, for each one of the group around it.
pub fn Kind.times(self, rows: Rows) -> Times {
  match self {
    :every_row => rows
    :repeated(times) => times
    :kit(_) => 1
  }
}

pub fn Kind.label(self, rows: Rows) -> Text {
  match self {
    :every_row => "× {rows.with_noun("row", "rows")}"
    :repeated(times) => "× {times}"
    :kit(number) => "kit {number}"
  }
}

pub fn Kind.kit_number(self) -> PartNumber? {
  if self is :kit(number) { number } else { none }
}

// A kit is a part too, and has a number as a piece does.
pub fn Node.number(self) -> PartNumber? {
  match self {
    :piece(piece) => piece.number
    :group(group) => group.kind.kit_number()
  }
}

// Names a node without holding it.
pub type Item = piece(Int) | group(Int)

pub fn Node.item(self) -> Item {
  match self {
    :piece(piece) => :piece(piece.id)
    :group(group) => :group(group.id)
  }
}

// Returns every node at any depth, with each group before its members.
pub fn flattened(nodes: [Node]) -> List<Node> {
  claim result == all_nodes(nodes)

  var all = List<Node>()
  for node in nodes {
    all.push(node)
    if node is :group(group) { all.append(flattened(group.members)) }
  }

  all
}

pub spec fn all_nodes(nodes: [Node]) -> [Node] {
  claim every part: PartNumber {
    has_part(nodes, part) == result.any(node => node.number() == part)
  }

  last = nodes.last() else return []
  before = all_nodes(nodes[..nodes.size - 1]) + [last]
  if last is :group(group) { before + all_nodes(group.members) } else { before }
}

pub fn pieces(nodes: [Node]) -> List<Piece> {
  flattened(nodes).filter_map(node => if node is :piece(piece) { some(piece) } else { none })
}

// How often the tree has this very piece, with its id, its number and its count.
pub spec fn times_held(nodes: [Node], wanted: Piece) -> Int {
  claim result >= 0

  nodes.sum(node => times_held_by(node, wanted))
}

pub spec fn times_held_by(node: Node, wanted: Piece) -> Int {
  claim result >= 0

  match node {
    :piece(piece) => Int(piece == wanted)
    :group(group) => times_held(group.members, wanted)
  }
}

pub fn groups(nodes: [Node]) -> List<Group> {
  flattened(nodes).filter_map(node => if node is :group(group) { some(group) } else { none })
}

pub fn Group.piece_ids(self) -> List<Int> { pieces(@members).map(piece => piece.id) }

pub fn drawn_pieces(nodes: [Node]) -> List<Piece> { pieces(nodes).filter(it => it.is_drawn()) }

pub fn unshown_pieces(nodes: [Node]) -> List<Piece> {
  pieces(nodes).filter(it => not it.is_drawn())
}

pub fn Group.drawn_ids(self) -> List<Int> { drawn_pieces(@members).map(piece => piece.id) }

// Returns the groups around an item, outermost first, or none if there's no such item.
pub fn path_to(nodes: [Node], item: Item) -> List<Group>? {
  for node in nodes {
    if node.item() == item { return [] }
    if node is :group(group) and path_to(group.members, item) is some(rest) {
      return [group] + rest
    }
  }

  none
}

// Returns each part number once, in the order that they first appear.
pub fn parts(nodes: [Node]) -> List<PartNumber> {
  claim every part: PartNumber { result.has(part) == has_part(nodes, part) }

  var found = Set<PartNumber>()
  collect_parts(nodes, edit found)
  found.keys()
}

fn collect_parts(nodes: [Node], edit found: Set<PartNumber>) {
  claim every part: PartNumber {
    found.has(part) == ((old found).has(part) or has_part(nodes, part))
  }

  last = nodes.last() else return
  collect_parts(nodes[..nodes.size - 1], edit found)
  if last.number() is some(number) { found.add(number) }
  if last is :group(group) { collect_parts(group.members, edit found) }
}

pub spec fn has_part(nodes: [Node], part: PartNumber) -> Bool {
  last = nodes.last() else return false
  has_part(nodes[..nodes.size - 1], part)
    or last.number() == part
    or (last is :group(group) and has_part(group.members, part))
}

// Returns the parts that have a balloon.
pub fn shown_parts(nodes: [Node]) -> List<PartNumber> {
  claim every part: PartNumber { result.has(part) == shows_part(nodes, part) }

  flattened(nodes).filter(node => node.is_drawn()).filter_map(node => node.number())
}

// A piece or a kit with this number can be seen on the drawing.
pub spec fn shows_part(nodes: [Node], part: PartNumber) -> Bool {
  any node in all_nodes(nodes) { node.number() == part and shows_something(node) }
}
