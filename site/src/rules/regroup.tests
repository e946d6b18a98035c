import ./builders { every_row, kit, piece, repeated, unshown }

const a = piece("A", id: 0)
const b = piece("B", id: 1)
const c = piece("C", id: 2)
const d = piece("D", id: 3)
const pair = Group { id: 9, name: "Set", kind: :repeated(2), members: [] }

fn machine() -> List<Node> { [a, every_row([b, kit("K", [c, d], id: 2)], id: 1)] }

test "a number reaches just the chosen pieces, at any depth" {
  var nodes = machine()
  set_number(edit nodes, [0, 3], none)
  expect assembly.pieces(nodes).map(it => "{it.number else "-"}") == ["-", "B", "C", "-"]
}

test "a new group is made where its pieces are" {
  var nodes = machine()
  wrap(edit nodes, [3], pair)
  expect nodes == [a, every_row([b, kit("K", [c, repeated(2, [d], id: 9)], id: 2)], id: 1)]
}

test "a group that's chosen whole goes inside the new one" {
  var nodes = machine()
  wrap(edit nodes, [2, 3], pair)
  expect nodes == [a, every_row([b, repeated(2, [kit("K", [c, d], id: 2)], id: 9)], id: 1)]
}

test "one item is wrapped inside a group that holds nothing else, where its pieces would go around" {
  inner = repeated(3, [a], id: 1)
  var by_item: List<Node> = [kit("K", [inner], id: 2)]
  var by_pieces = copy by_item
  wrap_item(edit by_item, :group(1), pair)
  wrap(edit by_pieces, [0], pair)
  expect by_item == [kit("K", [repeated(2, [inner], id: 9)], id: 2)]
  expect by_pieces == [repeated(2, [kit("K", [inner], id: 2)], id: 9)]
}

test "a new group can't straddle another" {
  var nodes = machine()
  expect wrap(edit nodes, [1, 2], pair) fails Straddled { name: "Kit" }
  expect nodes == machine()
}

test "moving a kit's pieces out leaves an empty group to drop" {
  var nodes = machine()
  move(edit nodes, :piece(2), none, :piece(0))
  move(edit nodes, :piece(3), 1, none)
  drop_empty_groups(edit nodes)
  expect nodes == [c, a, every_row([b, d], id: 1)]
}

test "a group can't move into itself, its member, or a group that's gone" {
  var nodes = machine()
  move(edit nodes, :group(1), each(1, 2, 7), none)
  expect nodes == machine()
}

test "what's moved into a group goes before the chosen member, or else last" {
  var nodes = machine()
  move(edit nodes, :piece(0), 2, :piece(3))
  move(edit nodes, :piece(1), 2, :piece(9))
  expect nodes == [every_row([kit("K", [c, a, d, b], id: 2)], id: 1)]
}

test "an ungrouped group's members stay where it stood" {
  var nodes: List<Node> = [every_row([a, kit("K", [b, c], id: 2), d], id: 1)]
  dissolve(edit nodes, 2)
  expect nodes == [every_row([a, b, c, d], id: 1)]
}

// The bag has nothing drawn, and the kit has two drawn pieces.
fn partly_shown() -> List<Node> {
  bag = kit("BAG", [unshown(1, "U", id: 4), unshown(1, "V", id: 5)], id: 3)
  [a, every_row([b, bag, kit("K", [c, d, unshown(2, "W", id: 6)], id: 2)], id: 1)]
}

test "a group's drawn pieces take it whole, and one with none needs all of its own" {
  nodes = partly_shown()
  expect taken_along(nodes, [2, 3]) == [2, 3, 6]
  expect taken_along(nodes, [2, 3, 4]) == [4, 2, 3, 6]
  expect taken_along(nodes, [1, 2, 3]) == [1, 4, 5, 2, 3, 6]
  expect covering(nodes, [0, 4, 5], none) == [:piece(0), :group(3)]
  expect covering(nodes, [0, 4, 6], none) == [:piece(0), :piece(4), :piece(6)]
}

test "what isn't shown stays behind if its group holds the destination" {
  expect covering(partly_shown(), [1, 2, 3], 2) == [:piece(1), :piece(2), :piece(3)]
}

test "a single piece takes nothing along, though it's all that's drawn of its kit" {
  expect taken_along([kit("K", [a, unshown(1, "U", id: 1)])], [0]) == [0]
}
