import ./builders { every_row, kit, part, piece, repeated, unshown }

test "pieces that are multiplied alike share a term" {
  bolt = piece("B")
  nodes: List<Node> = [bolt, every_row([bolt, kit("K", [bolt, piece("N")]), repeated(3, [bolt])])]
  expect working(nodes, part("B"), 8) == "1 drawn + 2 drawn × 8 rows + 1 drawn × 3 × 8 rows"
}

test "what isn't shown has terms of its own, and so has a kit with nothing drawn" {
  row = every_row([
    piece("B"),
    unshown(2, "B"),
    kit("K", [unshown(3, "B")]),
    kit("K", [piece("N")]),
  ])
  nodes: List<Node> = [row, unshown(4, "B")]
  expect working(nodes, part("B"), 8) == "1 drawn × 8 rows + 5 not shown × 8 rows + 4 not shown"
  expect working(nodes, part("K"), 8) == "1 not shown × 8 rows + 1 drawn × 8 rows"
}
