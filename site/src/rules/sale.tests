import ./builders { every_row, kit, part, piece, repeated }

const machine: List<Node> = [
  every_row([
    piece("BOLT"),
    kit("HUB", [piece("BOLT"), repeated(2, [piece("RIVET")]), kit("SEALS", [piece("SEAL")])]),
    kit("WHEEL", [piece("SEAL"), piece("SEAL")]),
  ]),
]

test "a part that's only in a kit points to it, even from a repeated group" {
  expect sale(machine, part("RIVET"), []) == :only_in([part("HUB")])
  expect sale(machine, part("HUB"), []) == :alone([])
}

test "a part points once to each nearest kit, and a kit points to the kit around it" {
  expect sale(machine, part("SEAL"), []) == :only_in([part("SEALS"), part("WHEEL")])
  expect sale(machine, part("SEALS"), []) == :only_in([part("HUB")])
}

test "a part that's also loose is sold alone, unless engineering says that it isn't" {
  expect sale(machine, part("BOLT"), []) == :alone([part("HUB")])
  expect sale(machine, part("BOLT"), [part("HUB")]) == :only_in([part("HUB")])
}
