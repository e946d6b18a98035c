test "a part number is the same however it's capitalized or padded" {
  expect part_number("  hx-10.a ") == "HX-10.A"
}

test "what isn't a part number is refused" {
  expect part_number(each("", "  ", "HX 10", "HX,10", "é", "1".repeat(25))) is none
}
