import ../figures { Edits }
import ../sample
import ./assembly { Group, Node, Piece }
import ./builders { every_row, kit, piece, repeated }
import ./wording

// Where a line of engineering's list puts its bolts.
table Place | cell: Str {
  hub       | "HUB"
  bag       | "BAG"
  wheel     | "WHEEL"
  nowhere   | ""
}

type Few = Int where 1 <= it <= 3
type Shifts = List<(Place, Place, Few)> where it.size <= 3

fn bolts(count: Few) -> Node { repeated(count, [piece("BOLT")]) }

test "a catalog is a draft exactly when some kit's count isn't engineering's" (
  drawn: (Few, Few, Few),
  rows: Few,
  shifts: Shifts,
) {
  wheel = kit("WHEEL", [bolts(drawn.2)])
  hub = kit("HUB", [bolts(drawn.0), repeated(2, [kit("BAG", [bolts(drawn.1)])])])
  figure = Figure(rows, [wheel, every_row([hub, wheel])])
  pictured: List<Int> = [rows * drawn.0, rows * 2 * drawn.1, (1 + rows) * drawn.2, 0]

  // Each shift takes some bolts off one line and puts them on a new one, so the total still agrees.
  var first_lines = copy pictured, listed = copy pictured
  var text = "Part,Qty,Kit\nHUB,{rows},\nBAG,{2 * rows},HUB\nWHEEL,{1 + rows},"
  for (from, to, wanted) in shifts {
    count = min(wanted, first_lines[Int(from)])
    first_lines[Int(from)] -= count
    listed[Int(from)] -= count
    listed[Int(to)] += count
    text.add("\nBOLT,{count},{to.cell}")
  }

  for place in Place.all { text.add("\nBOLT,{first_lines[Int(place)]},{place.cell}") }

  var sentences = List<Text>()
  for place in [Place.bag, :hub, :wheel] {
    (ours, theirs) = (pictured[Int(place)], listed[Int(place)])
    if ours != theirs {
      sentences.push("In {place.cell} the drawing has {ours}, but engineering lists {theirs}.")
    }
  }

  review = Review(figure, read_list(text))
  expect review.is_draft() == (listed != pictured)
  expect review.disagreements.map(found => "{found.part}: {wording.explain(found.difference)}")
    == if sentences.is_empty() { [] } else { ["BOLT: {sentences.join(" ")}"] }
}

// Each unshown piece becomes its count of drawn ones, where it stands.
fn all_drawn(nodes: [Node]) -> List<Node> {
  nodes.flat_map(node => match node {
    :piece(it) =>
      List.filled(it.unshown_count else 1, Node.piece(Piece { ..it, unshown_count: none }))
    :group(group) => [Node.group(Group { ..group, members: all_drawn(group.members) })]
  })
}

// All that the catalog says of each part, but for its callouts and what isn't shown.
fn facts(figure: Figure, list: PartsList) -> Map<PartNumber, Text> {
  Map.of(catalog.lines(figure, list), line => {
    held = catalog.includes(figure, line.part).map(it => "{it.count} {it.part}").sorted()
    kits = line.sale.kits().map(it => "{it}")
    (line.part, "{line.quantity}; {line.sale is :alone(_)}; {kits.join(" ")}; {held.join(" ")}")
  })
}

test "quantities, kits and disagreements are as if every unshown piece were drawn" (edits: Edits) {
  set_time_limit(120s)
  figure = figures.edited(edits)
  (twin, list) = (Figure(figure.rows, all_drawn(figure.nodes)), parts_list.parse(sample.parts_csv))
  expect reconcile.disagreements(figure, list) == reconcile.disagreements(twin, list)
  expect facts(figure, list) == facts(twin, list)
}
