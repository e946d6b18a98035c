test "each side's kits are named as that side's" {
  expect explain(:other_kit(["A", "B"], ["C"]))
    == "It's drawn in A or B, but engineering sells it in C."
}

test "none isn't called a multiple" {
  expect explain(:quantity(Integer.from_int(6), Integer.from_int(0)))
    == "The drawing has 6, but engineering lists 0."
}

test "a part that's only in a kit, and kits that differ, each have their sentence" {
  expect explain(:sold_alone(["A"])) == "It's drawn only in A, but engineering sells it alone."
  expect explain(:uneven_kits)
    == "Two kits on the drawing have this number, but hold different parts."
}
