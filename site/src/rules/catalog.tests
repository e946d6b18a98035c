import ./builders { every_row, kit, part, piece, repeated }

fn printed(figure: Figure, csv: Str) -> List<Text> {
  lines(figure, parts_list.parse("Part,Qty,Kit\n{csv}"))
    .map(line => "{line.callout} {line.part} ×{line.quantity} {remarks(figure, line)}")
}

test "each part has one line, with its quantity and its kits" {
  hub = kit("HUB", [piece("BOLT"), repeated(3, [piece("RIVET")]), kit("BAG", [piece("SEAL")])])
  expect printed(Figure(4, [every_row([piece("BOLT"), piece(""), repeated(2, [hub])])]), "") == [
    "1 BOLT ×12 Also in kit 2 (HUB).",
    "2 HUB ×8 Includes refs 1, 3 (×3), 4, 5.",
    "3 RIVET ×24 Not sold alone. In kit 2 (HUB).",
    "4 BAG ×8 Not sold alone. In kit 2 (HUB). Includes ref 5.",
    "5 SEAL ×8 Not sold alone. In kit 4 (BAG).",
  ]
}

test "a loose piece that engineering only sells in a kit points there, though it isn't drawn" {
  expect printed(Figure(1, [piece("SEAL")]), "SEAL,1,BAG")
    == ["1 SEAL ×1 Not sold alone. In kit BAG."]
}

test "lines are in the order of their callouts" {
  var figure = Figure(1, [piece("A"), piece("B")])
  figure.apply(:renumber([part("B")]))
  expect printed(figure, "C,1,") == ["1 B ×1 ", "2 A ×1 "]
}
