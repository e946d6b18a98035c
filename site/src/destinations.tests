import ./sample

fn labels(work: Figure) -> List<Text> { destinations(work).map(it => it.label) }

test "groups with one name say what they are, where they are and what they hold" {
  var work = sample.half_done()
  work.apply(:edit_group(1, "Shim  stack", :repeated(2)))
  work.apply(:edit_group(8, "No group", :kit("KT-510")))
  expect labels(work) == [
    "Shim stack (× 2, in no group, with End cap FR-104)",
    "Row unit",
    "U-bolt nuts",
    "Linkage, each side",
    "Meter wear kit",
    "Opener, each side",
    "Shim stack (× 3, in Opener, each side, with Shim OP-520)",
    "No group (kit KT-510, in Opener, each side, with Opener blade OP-510 and 3 more)",
    "Gauge wheel, each side",
  ]
}

test "groups that are alike in all of that are numbered" {
  var work = sample.blank()
  for id in [2, 3] { work.apply(:repeat_piece(id, "Set", 2)) }
  expect labels(work)
    == ["Set (× 2, in no group, with U-bolt)", "Set (× 2, in no group, with U-bolt) #2"]
}
