// What can be wrong with an assembly's tree.
import ./assembly { Group, Node, PartNumber }

// Any group may be a kit, and the sheet has only so many seats for balloons.
pub const max_groups = 40
pub const max_unshown = 100

// No figure has one of these, so a saved job that does isn't opened.
pub type Flaw =
  | rows_in_rows(outer: Text, inner: Text)
  | kit_and_piece(PartNumber)
  | too_many_groups
  | too_many_unshown

pub fn flaw(nodes: [Node]) -> Flaw? {
  groups = assembly.groups(nodes)
  if groups.size > max_groups { return :too_many_groups }
  pieces = assembly.pieces(nodes)
  if pieces.count(piece => not piece.is_drawn()) > max_unshown { return :too_many_unshown }
  for group in groups {
    match group.kind {
      :kit(number) => if pieces.any(piece => piece.number == number) {
        return :kit_and_piece(number)
      }
      :every_row => for inner in assembly.groups(group.members) {
        if inner.kind == :every_row { return :rows_in_rows(group.name, inner.name) }
      }
      :repeated(_) => {}
    }
  }

  none
}

// The ids of two kits with this number, one of which is within the other at some depth. That isn't
// a flaw, or a job that was saved with such a kit couldn't be opened and corrected.
pub data Nesting { number: PartNumber, outer: Int, inner: Int }

pub spec fn has_nesting(nodes: [Node], nesting: Nesting) -> Bool {
  any node in assembly.all_nodes(nodes) { node is :group(outer) and is_outer_of(outer, nesting) }
}

spec fn is_outer_of(outer: Group, nesting: Nesting) -> Bool {
  outer.id == nesting.outer
    and outer.kind == :kit(nesting.number)
    and any node in assembly.all_nodes(outer.members) {
      node is :group(inner) and inner.id == nesting.inner and inner.kind == outer.kind
    }
}

pub fn nestings(nodes: [Node]) -> List<Nesting> {
  claim every nesting: Nesting { result.has(nesting) == has_nesting(nodes, nesting) }

  assembly.groups(nodes).flat_map(nestings_within)
}

fn nestings_within(outer: Group) -> List<Nesting> {
  claim every nesting: Nesting { result.has(nesting) == is_outer_of(outer, nesting) }

  :kit(number) = outer.kind else return []
  assembly.groups(outer.members)
    .filter(inner => inner.kind == outer.kind)
    .map(inner => Nesting { number, outer: outer.id, inner: inner.id })
}
