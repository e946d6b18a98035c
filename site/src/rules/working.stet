// Writes out the sum behind a quantity, so that the author can see where it comes from.
import ./assembly { Node, PartNumber, Rows }

pub fn working(nodes: [Node], part: PartNumber, rows: Rows) -> Text {
  var drawn = Map<Text, Int>()
  tally(nodes, part, rows, "", edit drawn)
  drawn.map((factors, count) => "{count} drawn{factors}").join(" + ")
}

fn tally(nodes: [Node], part: PartNumber, rows: Rows, factors: Str, edit drawn: Map<Text, Int>) {
  for node in nodes {
    if node.number() == part { drawn.get_or_insert(factors, 0) += 1 }
    :group(group) = node else continue
    factor = if group.kind is :kit(_) { "" } else { " {group.kind.label(rows)}" }
    tally(group.members, part, rows, "{factor}{factors}", edit drawn)
  }
}
