// The job that a first visit finds half done. Four pieces have no number, the pivot bolts' number
// has two digits swapped, the rivet isn't marked as one of six, and the seal is outside its kit.
// The drive chain and the eight knobs are questions for engineering.
import ./drawing/planter
import ./rules/assembly { Group, Kind, Node, Piece }
import ./rules/figure { Figure }

pub const parts_csv: Str = embed "sample.csv"

const rows = 6

pub fn blank() -> Figure { figure_of(planter.pieces.map(drawn => piece(drawn.id, ""))) }

pub fn half_done() -> Figure {
  figure_of([
    piece(0, "FR-100"),
    group(1, "Toolbar ends", :repeated(2), [piece(1, "FR-104")]),
    group(2, "Row unit", :every_row, frame() + seed_path() + opener() + tail_and_cleaner()),
  ])
}

fn frame() -> List<Node> {
  linkage = run(8, "FR-220 FR-226 HW-1052 FR-220 FR-226 HW-1052")
  run(2, "HW-5070 HW-5070 FR-210") + [
    group(3, "U-bolt nuts", :repeated(2), run(5, "HW-3010 HW-3010")),
    piece(7, "FR-240"),
    group(4, "Linkage, each side", :repeated(2), linkage),
    piece(14, "FR-300"),
  ]
}

fn seed_path() -> List<Node> {
  wear_kit = group(5, "Meter wear kit", :kit("KT-430"), [piece(20, "SD-436")])
  run(15, "SD-410 ? SD-450 SD-430 SD-434")
    + [wear_kit]
    + run(21, "SD-440 SD-432 SD-446")
    + run(34, "SD-476 SD-470 SD-472")
}

fn opener() -> List<Node> {
  blade = run(25, "OP-510 OP-512 OP-514") + [piece(29, "HW-0406")]
  [
    group(6, "Opener, each side", :repeated(2), [
      group(7, "Shim stack", :repeated(3), [piece(24, "OP-520")]),
      group(8, "Opener blade kit", :kit("KT-510"), blade),
      piece(28, "HW-1220"),
    ]),
    group(9, "Gauge wheel, each side", :repeated(2), run(30, "WH-610 WH-612 WH-614 WH-620")),
  ]
}

fn tail_and_cleaner() -> List<Node> {
  run(37, "WH-650 WH-656 WH-658 WH-620 ? ? WH-620 HW-1220 RC-710 ? HW-1220")
}

// Numbers the pieces from `first` on. A question mark leaves one without a number.
fn run(first: Int, numbers: Str) -> List<Node> {
  words = numbers.words().list()
  List.filled_by(words.size, i => piece(first + i, words[i]))
}

fn piece(id: Int, number: Str) -> Node {
  :piece(Piece { id, number: assembly.part_number(number) })
}

fn group(id: Int, name: Str, kind: Kind, members: List<Node>) -> Node {
  :group(Group { id, name, kind, members })
}

fn figure_of(nodes: List<Node>) -> Figure {
  Figure(rows, nodes) catch _ { panic("the sample keeps the rules") }
}
