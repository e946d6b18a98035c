fn summary(text: Str) -> List<Text> {
  list = parse(text) catch problem { return [problem.message] }
  list.map(
    (
      number,
      it,
    ) => "{number}|{it.description}|{it.quantity}|{it.kits.map(kit => "{kit}").join("+")}"
  )
}

test "columns are found by name, in CSV or in pasted cells" {
  expect summary("Part number,Description,Quantity\r\nhx-1,\"Bolt, long\",12\r\n")
    == ["HX-1|Bolt, long|12|"]
  expect summary("\u{feff}QTY\tSold only in kit\t Part \n3\tk-1\tA\n\t\t\n") == ["A||3|K-1"]
  expect summary("Part,Qty") == []
}

test "a description may have an inch mark" {
  expect summary("Part\tName\tQty\nA\tBolt 5/8\" long\t2") == [`A|Bolt 5/8" long|2|`]
}

test "a part's lines add up, and it's only sold in a kit if any of them says so" {
  expect summary("Part,Name,Qty,Kit\nA,,2,\nK,Kit,1,K\nA,Pin,3,K\na,Peg,4,K")
    == ["A|Pin|9|K", "K|Kit|1|"]
}

test "a bad quantity is refused with its line" {
  typed = each("", "-1", "1.5", "six")
  expect summary("Part,Qty\nA,1\nB,{typed}") == ["Line 3: “{typed}” isn't a whole quantity."]
}

test "other damage is refused too" {
  expect summary("") == ["The first line needs a column called “Part number”."]
  expect summary("Part,Name\nA,Pin") == ["The first line needs a column called “Quantity”."]
  expect summary("Part,Qty,Kit\nA,1,K 2") == ["Line 2: “K 2” isn't a part number."]
  expect summary("Part,Qty\nA,1\nB")[0].starts_with("Line 3: ")
}

test "no text makes the reader panic" (rest: Text) { _ = summary("Part,Qty,Kit\n{rest}") }
