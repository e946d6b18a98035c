// The author's work on a drawing, as it's saved: the rows, the tree of pieces and the callouts.
import ./assembly { Group, Item, Kind, Node, PartNumber, Piece, Rows, Times, has_part }
import ./callouts { Callouts, TypedCallout }
import ./flaws { Nesting, flaw, has_nesting, nestings }
import ./refusal { Refusal }
import ./regroup

part figure/changes, figure/stale

pub type Figure {
  pub readonly rows: Rows,
  pub readonly nodes: List<Node>,
  pub readonly callouts: Callouts,
}
  claim flaw(@nodes) is none
  claim every part in assembly.parts(@nodes) { @callouts.places.has(part) }
  claim every part in @callouts.typed { has_part(@nodes, part) }

// What's saved may have been changed by hand, so it's only a Figure once it has been checked.
pub data Unchecked { rows: Rows, nodes: List<Node>, callouts: Callouts }

pub Figure is StandIn {
  fn stand_in(self) -> Unchecked {
    Unchecked { rows: @rows, nodes: @nodes, callouts: @callouts }
  }

  fn from_stand_in(take saved: Unchecked) -> Figure? {
    parts = assembly.parts(saved.nodes)
    has_callouts = parts.all(part => saved.callouts.places.has(part))
      and saved.callouts.typed.all(part => parts.has(part))
    if flaw(saved.nodes) is not none or not has_callouts { return none }
    Figure { rows: saved.rows, nodes: saved.nodes, callouts: saved.callouts }
  }
}

pub fn Figure.new(rows: Rows, nodes: List<Node>) -> Figure {
  if flaw(nodes) is some(found) { fail Refusal.flawed(found) }
  Figure { rows, nodes, callouts: Callouts {}.following(assembly.parts(nodes)) }
}

pub fn Figure.group(self, id: Int) -> Group? {
  assembly.groups(@nodes).first_where(group => group.id == id)
}

pub fn Figure.piece_ids_in(self, group: Int) -> List<Int> { @group(group)?.piece_ids() else [] }

pub fn Figure.callout(self, part: PartNumber) -> Int? {
  // Only a part that's in the job has a callout, even if the job's file was changed by hand.
  claim (result is not none) == has_part(@nodes, part)

  if assembly.parts(@nodes).has(part) { @callouts.number_of(part) } else { none }
}

pub fn Figure.is_typed(self, part: PartNumber) -> Bool { @callouts.typed.has(part) }

// The id that the next new group will get.
pub fn Figure.unused_group_id(self) -> Int {
  var id = 1
  while @group(id) is not none { id += 1 }
  id
}

// The id that the next unshown piece will get.
pub fn Figure.unused_piece_id(self) -> Int {
  used = Set.of(assembly.pieces(@nodes).map(piece => piece.id))
  var id = 0
  while used.has(id) { id += 1 }
  id
}
