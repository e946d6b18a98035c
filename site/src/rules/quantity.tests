import ./builders { every_row, kit, part, piece, repeated, unshown }

fn count(nodes: List<Node>, number: Str, rows: Rows) -> Text {
  quantity(nodes, part(number), rows).decimal()
}

test "quantities multiply through nested groups, and add up across them" {
  wheel = kit("K", [piece("BOLT"), repeated(3, [piece("BOLT"), piece("NUT")])])
  machine: List<Node> = [piece("BOLT"), every_row([piece("BOLT"), piece(""), repeated(2, [wheel])])]
  expect count(machine, "BOLT", 6) == "55"  // 1 + 6 × (1 + 2 × (1 + 3))
  expect count(machine, "NUT", 6) == "36"
  expect count(machine, "K", 6) == "12"
  expect count(machine, "K", 1) == "2"
  expect count(machine, "PIN", 6) == "0"
  expect count([], "PIN", 6) == "0"
}

test "a quantity past 64 bits is still exact" {
  var node = piece("BOLT")
  for _ in 0..8 { node = repeated(999, [node]) }
  expect count([node], "BOLT", 1) == "992027944069944027992001"
}

test "an unshown piece's count is for one copy of its group" {
  hub = kit("K", [piece("BOLT"), repeated(3, [unshown(5, "BOLT")])])
  machine: List<Node> = [unshown(2, "BOLT"), every_row([hub])]
  expect count(machine, "BOLT", 6) == "98"  // 2 + 6 × (1 + 3 × 5)
  expect quantity_in_kit(machine, part("BOLT"), part("K"), 6).decimal() == "96"
}
