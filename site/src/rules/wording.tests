test "each side's kits are named as that side's" {
  expect explain(:other_kit(["A", "B"], ["C"]))
    == "It's drawn in A or B, but engineering sells it in C."
}

test "none isn't called a multiple" {
  expect explain(:quantity(Integer.from_int(6), Integer.from_int(0)))
    == "The drawing has 6, but engineering lists 0."
}
