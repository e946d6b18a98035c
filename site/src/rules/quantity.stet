// How many of a part one machine takes. Counts have no upper limit, so none can overflow.
import big { Integer }
import ./assembly { Node, PartNumber, Rows, is_drawn }

pub fn quantity(nodes: [Node], part: PartNumber, rows: Rows) -> Integer {
  // Multiplying gives the same answer as building the whole machine and counting.
  claim result.value() == times_built(nodes, part, rows)

  last = nodes.last() else return Integer.from_int(0)
  inside = match last {
    :piece(_) => Integer.from_int(0)
    :group(group) => {
      times = group.kind.times(rows)
      proof copies_multiply(built(group.members, rows), times, part)
      quantity(group.members, part, rows).mul_int(times)
    }
  }

  itself = Int(last.number() == part)
  quantity(nodes[..nodes.size - 1], part, rows).add(inside).add_int(itself)
}

pub spec fn times_built(nodes: [Node], part: PartNumber, rows: Rows) -> Int {
  // No group multiplies a part away.
  claim result >= 0 and (result > 0) == is_drawn(nodes, part)

  proof drawn_parts_are_built(nodes, part, rows)

  built(nodes, rows).count(number => number == part)
}

// Lays out every piece and kit of the real machine, one by one, with no arithmetic.
spec fn built(nodes: [Node], rows: Rows) -> [PartNumber] {
  last = nodes.last() else return []
  before = built(nodes[..nodes.size - 1], rows)
  match last {
    :piece(piece) => if piece.number is some(number) { before + [number] } else { before }
    :group(group) => match group.kind {
      :every_row => before + copies(built(group.members, rows), rows)
      :repeated(times) => before + copies(built(group.members, rows), times)
      :kit(number) => before + built(group.members, rows) + [number]
    }
  }
}

spec fn copies(parts: [PartNumber], times: Int) -> [PartNumber] {
  if times <= 0 { [] } else { copies(parts, times - 1) + parts }
}

proof fn copies_multiply(parts: [PartNumber], times: Int, part: PartNumber) {
  require times >= 0
  claim copies(parts, times).count(number => number == part)
    == times * parts.count(number => number == part)

  if times > 0 { copies_multiply(parts, times - 1, part) }
}

proof fn drawn_parts_are_built(nodes: [Node], part: PartNumber, rows: Rows) {
  claim (built(nodes, rows).count(number => number == part) > 0) == is_drawn(nodes, part)

  last = nodes.last() else return
  drawn_parts_are_built(nodes[..nodes.size - 1], part, rows)
  if last is :group(group) {
    drawn_parts_are_built(group.members, part, rows)
    copies_multiply(built(group.members, rows), group.kind.times(rows), part)
  }
}
