// An unshown piece counts just as that many drawn pieces would, so it can excuse nothing.
import ./assembly { Group, Node, PartNumber, Rows, all_nodes }
import ./catalog { is_kit_of }
import ./figure { Figure }
import ./parts_list { PartsList }
import ./quantity { built, copies_multiply, packed, piece_is_counted, times_built, times_packed }
import ./reconcile { Topic, differs, hold_alike, is_uneven }
import ./sale { is_loose, is_packed_in }

// The catalog's quantities and kits, and the disagreements, are proved to follow these.
pub proof fn unshown_pieces_count_as_drawn(
  figure: Figure,
  twin: Figure,
  list: PartsList,
  part: PartNumber,
  kit: PartNumber,
  topic: Topic,
) {
  require twin.rows == figure.rows and is_drawn_out(twin.nodes, figure.nodes)
  claim counts_alike(twin.nodes, figure.nodes, part, kit, figure.rows)
  claim differs(twin, list, part, topic) == differs(figure, list, part, topic)

  prove every other: PartNumber {
    counts_alike(twin.nodes, figure.nodes, part, other, figure.rows)
  } by {
    twins_count_alike(twin.nodes, figure.nodes, part, other, figure.rows, none)
  }

  if is_uneven(figure, part) or is_uneven(twin, part) { twins_are_uneven_alike(figure, twin, part) }
}

// `twin` has the same groups, with each unshown piece drawn its count times over where it stood.
spec fn is_drawn_out(twin: [Node], nodes: [Node]) -> Bool {
  last = nodes.last() else return twin.is_empty()
  start = twin.size - last.count()
  start >= 0 and is_drawn_out(twin[..start], nodes[..nodes.size - 1]) and match last {
    :piece(piece) => every node in twin[start..] {
      node is :piece(drawn) and drawn.is_drawn() and drawn.number == piece.number
    }
    :group(group) => twin[start] is :group(other)
      and other.kind == group.kind
      and is_drawn_out(other.members, group.members)
  }
}

spec fn counts_alike(a: [Node], b: [Node], part: PartNumber, kit: PartNumber, rows: Rows) -> Bool {
  times_built(a, part, rows) == times_built(b, part, rows)
    and times_packed(a, part, kit, rows) == times_packed(b, part, kit, rows)
    and is_loose(a, part) == is_loose(b, part)
}

spec fn tally(parts: [PartNumber], part: PartNumber) -> Int {
  parts.count(number => number == part)
}

proof fn twins_count_alike(
  twin: [Node],
  nodes: [Node],
  part: PartNumber,
  kit: PartNumber,
  rows: Rows,
  around: PartNumber?,
) {
  require is_drawn_out(twin, nodes)
  claim tally(built(twin, rows), part) == tally(built(nodes, rows), part)
  claim tally(packed(twin, kit, rows, around), part)
    == tally(packed(nodes, kit, rows, around), part)
  claim is_loose(twin, part) == is_loose(nodes, part)

  last = nodes.last() else return
  start = twin.size - last.count()
  twins_count_alike(twin[..start], nodes[..nodes.size - 1], part, kit, rows, around)
  piece_is_counted(last, part)
  if last is :group(group) and twin[start] is :group(other) {
    nearest = if group.kind is :kit(number) { some(number) } else { around }
    times = group.kind.times(rows)
    piece_is_counted(twin[start], part)
    twins_count_alike(other.members, group.members, part, kit, rows, nearest)
    copies_multiply(built(group.members, rows), times, part)
    copies_multiply(built(other.members, rows), times, part)
    copies_multiply(packed(group.members, kit, rows, nearest), times, part)
    copies_multiply(packed(other.members, kit, rows, nearest), times, part)
  } else {
    drawn_pieces_add_up(twin, start, last.number(), part, kit, rows, around)
  }
}

proof fn drawn_pieces_add_up(
  twin: [Node],
  start: Int,
  number: PartNumber?,
  part: PartNumber,
  kit: PartNumber,
  rows: Rows,
  around: PartNumber?,
) {
  require 0 <= start <= twin.size
  require every node in twin[start..] {
    node is :piece(drawn) and drawn.is_drawn() and drawn.number == number
  }

  spec added = if number == part { twin.size - start } else { 0 }
  claim tally(built(twin, rows), part) == tally(built(twin[..start], rows), part) + added
  claim tally(packed(twin, kit, rows, around), part)
    == tally(packed(twin[..start], kit, rows, around), part) + if around == kit { added } else { 0 }
  claim is_loose(twin, part) == (is_loose(twin[..start], part) or added > 0)

  if start == twin.size { return }
  drawn_pieces_add_up(twin[..twin.size - 1], start, number, part, kit, rows, around)
  piece_is_counted(twin[twin.size - 1], part)
}

spec fn is_like(one: Group, other: Group, rows: Rows) -> Bool {
  one.kind == other.kind and every part: PartNumber {
    times_built(one.members, part, rows) == times_built(other.members, part, rows)
  }
}

spec fn has_group_like(nodes: [Node], group: Group, rows: Rows) -> Bool {
  any node in all_nodes(nodes) { node is :group(other) and is_like(other, group, rows) }
}

proof fn twins_have_like_groups(twin: [Node], nodes: [Node], wanted: Group, rows: Rows) {
  require is_drawn_out(twin, nodes)
  claim has_group_like(twin, wanted, rows) == has_group_like(nodes, wanted, rows)

  last = nodes.last() else return
  start = twin.size - last.count()
  twins_have_like_groups(twin[..start], nodes[..nodes.size - 1], wanted, rows)
  if last is :group(group) and twin[start] is :group(other) {
    twins_have_like_groups(other.members, group.members, wanted, rows)
    prove every part: PartNumber {
      times_built(other.members, part, rows) == times_built(group.members, part, rows)
    } by {
      twins_count_alike(other.members, group.members, part, part, rows, none)
    }
  } else {
    pieces_add_no_group(twin, start, wanted, rows)
  }
}

proof fn pieces_add_no_group(twin: [Node], start: Int, wanted: Group, rows: Rows) {
  require 0 <= start <= twin.size and every node in twin[start..] { node is :piece(_) }
  claim has_group_like(twin, wanted, rows) == has_group_like(twin[..start], wanted, rows)

  if start < twin.size {
    pieces_add_no_group(twin[..twin.size - 1], start, wanted, rows)
  }
}

proof fn twins_are_uneven_alike(figure: Figure, twin: Figure, part: PartNumber) {
  require twin.rows == figure.rows and is_drawn_out(twin.nodes, figure.nodes)
  claim is_uneven(twin, part) == is_uneven(figure, part)

  prove every group: Group {
    has_group_like(twin.nodes, group, figure.rows)
      == has_group_like(figure.nodes, group, figure.rows)
  } by {
    twins_have_like_groups(twin.nodes, figure.nodes, group, figure.rows)
  }

  prove every one: Group {
    every other: Group {
      (not are_uneven(figure, part, one, other) or is_uneven(twin, part))
        and (not are_uneven(twin, part, one, other) or is_uneven(figure, part))
    }
  } by {
    if are_uneven(figure, part, one, other) { like_kits_are_uneven(figure, twin, part, one, other) }

    // It goes the same way from the twin's side.
    if are_uneven(twin, part, one, other) { like_kits_are_uneven(twin, figure, part, one, other) }
  }
}

spec fn are_uneven(figure: Figure, part: PartNumber, one: Group, other: Group) -> Bool {
  is_kit_of(figure, one, part)
    and is_kit_of(figure, other, part)
    and not hold_alike(figure, one, other)
}

proof fn like_kits_are_uneven(
  from: Figure,
  to: Figure,
  part: PartNumber,
  one: Group,
  other: Group,
) {
  require from.rows == to.rows and are_uneven(from, part, one, other)
  require every group: Group {
    has_group_like(from.nodes, group, to.rows) == has_group_like(to.nodes, group, to.rows)
  }

  claim is_uneven(to, part)

  prove has_group_like(from.nodes, one, to.rows) and has_group_like(from.nodes, other, to.rows)

  nodes = all_nodes(to.nodes)
  if nodes.first_where(node => node is :group(it) and is_like(it, one, to.rows))
        is some(:group(first))
      and nodes.first_where(node => node is :group(it) and is_like(it, other, to.rows))
        is some(:group(second)) {
    prove are_uneven(to, part, first, second)
  }
}
