// How many of a part one machine takes. Counts have no upper limit, so none can overflow.
import big { Integer }
import ./assembly { Node, PartNumber, Rows, has_part }
import ./sale { is_loose, is_packed_in }

pub fn quantity(nodes: [Node], part: PartNumber, rows: Rows) -> Integer {
  // Multiplying gives the same answer as building the whole machine and counting.
  claim result.value() == times_built(nodes, part, rows)

  multiply_out(nodes, part, rows, :whole, none)
}

// How many of them are pieces that aren't shown, or kits with nothing drawn.
pub fn quantity_not_shown(nodes: [Node], part: PartNumber, rows: Rows) -> Integer {
  claim result.value() == times_unseen(nodes, part, rows)

  multiply_out(nodes, part, rows, :not_shown, none)
}

// How many of them have this kit as the nearest around them.
pub fn quantity_in_kit(nodes: [Node], part: PartNumber, kit: PartNumber, rows: Rows) -> Integer {
  claim result.value() == times_packed(nodes, part, kit, rows)

  multiply_out(nodes, part, rows, :in_kit(kit), none)
}

// Which of a part's pieces and kits are counted.
type Share = whole | not_shown | in_kit(PartNumber)

// `around` is the nearest kit around the node.
fn Share.includes(self, node: Node, around: PartNumber?) -> Bool {
  match self {
    :whole => true
    :not_shown => not node.is_drawn()
    :in_kit(kit) => around == kit
  }
}

fn multiply_out(
  nodes: [Node],
  part: PartNumber,
  rows: Rows,
  share: Share,
  around: PartNumber?,
) -> Integer {
  claim result.value() == one_by_one(nodes, rows, share, around).count(number => number == part)

  last = nodes.last() else return Integer.from_int(0)
  inside = match last {
    :piece(_) => Integer.from_int(0)
    :group(group) => {
      nearest = if group.kind is :kit(number) { some(number) } else { around }
      times = group.kind.times(rows)
      proof copies_multiply(one_by_one(group.members, rows, share, nearest), times, part)
      multiply_out(group.members, part, rows, share, nearest).mul_int(times)
    }
  }

  proof piece_is_counted(last, part)
  itself = if last.number() == part and share.includes(last, around) { last.count() } else { 0 }
  multiply_out(nodes[..nodes.size - 1], part, rows, share, around).add(inside).add_int(itself)
}

// Each share has a layout of its own below. They don't use `Share.includes`, so that a slip in it
// can't change them too.
spec fn one_by_one(nodes: [Node], rows: Rows, share: Share, around: PartNumber?) -> [PartNumber] {
  match share {
    :whole => built(nodes, rows)
    :not_shown => unseen(nodes, rows)
    :in_kit(kit) => packed(nodes, kit, rows, around)
  }
}

pub spec fn times_built(nodes: [Node], part: PartNumber, rows: Rows) -> Int {
  // No group multiplies a part away.
  claim result >= 0 and (result > 0) == has_part(nodes, part)

  proof just_the_jobs_parts_are_built(nodes, part, rows)

  built(nodes, rows).count(number => number == part)
}

// Lays out every piece and kit of the real machine, one by one, with no arithmetic.
pub spec fn built(nodes: [Node], rows: Rows) -> [PartNumber] {
  last = nodes.last() else return []
  before = built(nodes[..nodes.size - 1], rows)
  match last {
    :piece(_) => before + laid_out(last)
    :group(group) => match group.kind {
      :every_row => before + copies(built(group.members, rows), rows)
      :repeated(times) => before + copies(built(group.members, rows), times)
      :kit(number) => before + built(group.members, rows) + [number]
    }
  }
}

// A piece that isn't shown is there its count times over.
spec fn laid_out(node: Node) -> [PartNumber] {
  number = node.number() else return []
  copies([number], if node is :piece(piece) { piece.unshown_count else 1 } else { 1 })
}

pub spec fn times_unseen(nodes: [Node], part: PartNumber, rows: Rows) -> Int {
  unseen(nodes, rows).count(number => number == part)
}

// Lays out every piece and kit of the real machine that no balloon stands for.
spec fn unseen(nodes: [Node], rows: Rows) -> [PartNumber] {
  last = nodes.last() else return []
  earlier = unseen(nodes[..nodes.size - 1], rows)
  found = if assembly.shows_something(last) { earlier } else { earlier + laid_out(last) }
  :group(group) = last else return found
  match group.kind {
    :every_row => found + copies(unseen(group.members, rows), rows)
    :repeated(times) => found + copies(unseen(group.members, rows), times)
    :kit(_) => found + unseen(group.members, rows)
  }
}

pub spec fn times_packed(nodes: [Node], part: PartNumber, kit: PartNumber, rows: Rows) -> Int {
  claim result >= 0 and (result > 0) == is_packed_in(nodes, part, kit)

  proof packed_parts_are_counted(nodes, part, kit, rows, none)

  packed(nodes, kit, rows, none).count(number => number == part)
}

// Lays out what's found on opening each such kit of the real machine, and no kit that's inside it.
// `around` is the nearest kit around `nodes`.
pub spec fn packed(
  nodes: [Node],
  kit: PartNumber,
  rows: Rows,
  around: PartNumber?,
) -> [PartNumber] {
  last = nodes.last() else return []
  earlier = packed(nodes[..nodes.size - 1], kit, rows, around)
  found = if around == kit { earlier + laid_out(last) } else { earlier }
  :group(group) = last else return found
  match group.kind {
    :every_row => found + copies(packed(group.members, kit, rows, around), rows)
    :repeated(times) => found + copies(packed(group.members, kit, rows, around), times)
    :kit(number) => found + packed(group.members, kit, rows, number)
  }
}

spec fn copies(parts: [PartNumber], times: Int) -> [PartNumber] {
  if times <= 0 { [] } else { copies(parts, times - 1) + parts }
}

pub proof fn copies_multiply(parts: [PartNumber], times: Int, part: PartNumber) {
  require times >= 0
  claim copies(parts, times).count(number => number == part)
    == times * parts.count(number => number == part)

  if times > 0 { copies_multiply(parts, times - 1, part) }
}

pub proof fn piece_is_counted(node: Node, part: PartNumber) {
  claim laid_out(node).count(number => number == part)
    == if node.number() == part { node.count() } else { 0 }

  if node.number() is some(number) { copies_multiply([number], node.count(), part) }
}

proof fn just_the_jobs_parts_are_built(nodes: [Node], part: PartNumber, rows: Rows) {
  claim (built(nodes, rows).count(number => number == part) > 0) == has_part(nodes, part)

  last = nodes.last() else return
  just_the_jobs_parts_are_built(nodes[..nodes.size - 1], part, rows)
  piece_is_counted(last, part)
  if last is :group(group) {
    just_the_jobs_parts_are_built(group.members, part, rows)
    copies_multiply(built(group.members, rows), group.kind.times(rows), part)
  }
}

proof fn packed_parts_are_counted(
  nodes: [Node],
  part: PartNumber,
  kit: PartNumber,
  rows: Rows,
  around: PartNumber?,
) {
  claim (packed(nodes, kit, rows, around).count(number => number == part) > 0)
    == (is_packed_in(nodes, part, kit) or (around == kit and is_loose(nodes, part)))

  last = nodes.last() else return
  packed_parts_are_counted(nodes[..nodes.size - 1], part, kit, rows, around)
  piece_is_counted(last, part)
  if last is :group(group) {
    nearest = if group.kind is :kit(number) { some(number) } else { around }
    packed_parts_are_counted(group.members, part, kit, rows, nearest)
    copies_multiply(packed(group.members, kit, rows, nearest), group.kind.times(rows), part)
  }
}
