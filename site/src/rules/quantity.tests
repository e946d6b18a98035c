import ./builders { every_row, kit, part, piece, repeated }

fn count(nodes: List<Node>, number: Str, rows: Rows) -> Text {
  quantity(nodes, part(number), rows).decimal()
}

test "quantities multiply through nested groups, and add up across them" {
  wheel = kit("K", [piece("BOLT"), repeated(3, [piece("BOLT"), piece("NUT")])])
  machine: List<Node> = [piece("BOLT"), every_row([piece("BOLT"), piece(""), repeated(2, [wheel])])]
  expect count(machine, "BOLT", 6) == "55"  // 1 + 6 × (1 + 2 × (1 + 3))
  expect count(machine, "NUT", 6) == "36"
  expect count(machine, "K", 6) == "12"
  expect count(machine, "K", 1) == "2"
  expect count(machine, "PIN", 6) == "0"
  expect count([], "PIN", 6) == "0"
}

test "a quantity past 64 bits is still exact" {
  var node = piece("BOLT")
  for _ in 0..8 { node = repeated(999, [node]) }
  expect count([node], "BOLT", 1) == "992027944069944027992001"
}
