import ./builders { every_row, kit, part, piece, repeated }

test "pieces that are multiplied alike share a term" {
  bolt = piece("B")
  nodes: List<Node> = [bolt, every_row([bolt, kit("K", [bolt, piece("N")]), repeated(3, [bolt])])]
  expect working(nodes, part("B"), 8) == "1 drawn + 2 drawn × 8 rows + 1 drawn × 3 × 8 rows"
}
