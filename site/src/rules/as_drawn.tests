import ./builders { kit, piece, unshown }

const a = piece("A")
const b = piece("B")

// The proof would say nothing if no figure had a twin.
test "a twin has each unshown piece drawn just its count times, in the same group" {
  nodes: List<Node> = [kit("K", [unshown(2, "A"), b]), unshown(1, "B")]
  claim is_drawn_out([kit("K", [a, a, b]), b], nodes)
  claim not is_drawn_out([kit("K", [a, b]), b], nodes)
  claim not is_drawn_out([a, kit("K", [a, b]), b], nodes)
}
