// Short ways to write an assembly in a test.
import ./assembly { Group, Node, PartNumber, Piece, Times }

pub fn part(text: Str) -> PartNumber { assembly.part_number(text) else panic("not a part number") }

pub fn piece(number: Str, id: Int = 0) -> Node {
  :piece(Piece { id, number: assembly.part_number(number) })
}

pub fn unshown(count: Times, number: Str, id: Int = 0) -> Node {
  :piece(Piece { id, number: part(number), unshown_count: count })
}

pub fn every_row(members: List<Node>, id: Int = 0) -> Node {
  :group(Group { id, name: "Row", kind: :every_row, members })
}

pub fn repeated(times: Times, members: List<Node>, id: Int = 0) -> Node {
  :group(Group { id, name: "Set", kind: :repeated(times), members })
}

pub fn kit(number: Str, members: List<Node>, id: Int = 0) -> Node {
  :group(Group { id, name: "Kit", kind: :kit(part(number)), members })
}
