import ./assembly { Node }
import ./builders { every_row, kit, part, piece, repeated }

fn compare(nodes: List<Node>, csv: Str) -> List<Disagreement> {
  disagreements(Figure(6, nodes), parts_list.parse("Part,Qty,Kit\n{csv}"))
}

fn about(number: Str, difference: Difference) -> Disagreement {
  Disagreement { part: part(number), difference }
}

fn whole(n: Int) -> Integer { Integer.from_int(n) }

test "a drawing that matches its list has no disagreements" {
  expect compare([], "") == []
  expect compare([every_row([kit("K", [repeated(2, [piece("A")])])])], "A,12,K\nK,6,\nOLD,0,") == []
}

test "a part may be missing from either side, or be counted differently" {
  expect compare([every_row([piece("A"), piece("B"), piece("C")])], "B,7,\nC,5,\nD,2,K") == [
    about("A", :not_listed(whole(6))),
    about("B", :quantity(whole(6), whole(7))),
    about("C", :quantity(whole(6), whole(5))),
    about("D", :not_pictured(whole(2))),
  ]
}

test "the two sides may disagree about a part's kit" {
  nodes: List<Node> = [piece("A"), kit("K", [piece("A"), piece("B"), piece("C")])]
  expect compare(nodes, "K,1,\nA,2,K\nB,1,\nC,1,L") == [
    about("A", :outside_kit([part("K")])),
    about("B", :sold_alone([part("K")])),
    about("C", :other_kit([part("K")], [part("L")])),
  ]
}

test "two kits with one number have to hold the same things" {
  two = kit("K", [piece("A"), piece("A")])
  expect compare([two, kit("K", [repeated(2, [piece("A")])])], "K,2,\nA,4,K") == []
  expect compare([two, kit("K", [piece("A")])], "K,2,\nA,3,K") == [about("K", :uneven_kits)]
}

test "a slip of the keys is matched with the part that's missing" {
  missing = compare([], "HX-1025,1,")
  expect likely_meant(part(each("HX-1052", "HX-125", "HX-10025", "HZ-1025")), missing)
    == part("HX-1025")
  expect likely_meant(part(each("HX-5021", "HX-1036", "HX")), missing) is none
}

test "kits agree in any order, but not if either side has one more" {
  nodes: List<Node> = [kit("K", [piece("A")]), kit("L", [piece("A")])]
  (k, l, m) = (part("K"), part("L"), part("M"))
  expect compare(nodes, "K,1,\nL,1,\nA,1,L\nA,1,K") == []
  expect compare(nodes, "K,1,\nL,1,\nA,2,K") == [about("A", :other_kit([k, l], [k]))]
  expect compare(nodes, "K,1,\nL,1,\nA,1,K\nA,1,L\nA,0,M")
    == [about("A", :other_kit([k, l], [k, l, m]))]
}

test "counts in kits are only compared once the total and the kits agree" {
  nodes: List<Node> = [kit("K", [piece("A")]), kit("L", [repeated(3, [piece("A")])])]
  (k, l) = (part("K"), part("L"))
  expect compare(nodes, "K,1,\nL,1,\nA,1,L\nA,3,K") == [
    about("A", :kit_counts([
      KitCount { kit: k, pictured: whole(1), listed: whole(3) },
      KitCount { kit: l, pictured: whole(3), listed: whole(1) },
    ])),
  ]
  expect compare(nodes, "K,1,\nL,1,\nA,1,L\nA,4,K") == [about("A", :quantity(whole(4), whole(5)))]
  expect compare(nodes, "K,1,\nL,1,\nA,4,K") == [about("A", :other_kit([k, l], [k]))]
}

test "a part that's sold alone has no count to compare in a kit that also holds it" {
  expect compare([piece("A"), kit("K", [piece("A")])], "K,1,\nA,2,") == []
}

test "a kit's count as a part of another kit is compared too" {
  bag = kit("BAG", [piece("A")])
  expect compare([kit("K", [bag, bag])], "K,1,\nA,2,BAG\nBAG,1,K\nBAG,1,BAG") == [
    about("BAG", :kit_counts([KitCount { kit: part("K"), pictured: whole(2), listed: whole(1) }])),
  ]
}

test "a kit that's inside another of its own number is uneven" {
  expect compare([kit("K", [kit("K", [piece("A")])])], "K,2,\nA,1,K") == [about("K", :uneven_kits)]
}

test "a kit deep inside one of its own number is uneven, though engineering's counts all agree" {
  nodes: List<Node> = [kit("K", [repeated(2, [kit("L", [kit("K", [piece("A")])])])])]
  expect compare(nodes, "K,3,\nL,2,K\nA,2,K") == [about("K", :uneven_kits)]
}
