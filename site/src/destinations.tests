import ./sample

fn labels(figure: Figure) -> List<Text> { destinations(figure).map(it => it.label) }

test "groups with one name say what they are, where they are and what they hold" {
  var figure = sample.half_done()
  figure.apply(:edit_group(1, "Shim  stack", :repeated(2)))
  figure.apply(:edit_group(8, "No group", :kit("KT-510")))
  expect labels(figure) == [
    "Shim stack (× 2, in no group, with End cap FR-104)",
    "Row unit",
    "U-bolt nuts",
    "Linkage, each side",
    "Meter wear kit",
    "Opener, each side",
    "Shim stack (× 3, in Opener, each side, with Shim OP-520)",
    "No group (kit KT-510, in Opener, each side, with Opener blade OP-510 and 3 more)",
    "Gauge wheel, each side",
  ]
}

test "groups that are alike in all of that are numbered" {
  var figure = sample.blank()
  for id in [2, 3] { figure.apply(:repeat_piece(id, "Set", 2)) }
  expect labels(figure)
    == ["Set (× 2, in no group, with U-bolt)", "Set (× 2, in no group, with U-bolt) #2"]
}
