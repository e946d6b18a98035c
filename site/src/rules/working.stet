// Writes out the sum behind a quantity, so that the author can see where it comes from.
import ./assembly { Node, PartNumber, Rows }

pub fn working(nodes: [Node], part: PartNumber, rows: Rows) -> Text {
  var terms = Map<Text, Int>()
  tally(nodes, part, rows, "", edit terms)
  terms.map((term, count) => "{count} {term}").join(" + ")
}

fn tally(nodes: [Node], part: PartNumber, rows: Rows, factors: Str, edit terms: Map<Text, Int>) {
  for node in nodes {
    if node.number() == part {
      word = if node.is_drawn() { "drawn" } else { "not shown" }
      terms.get_or_insert("{word}{factors}", 0) += node.count()
    }

    :group(group) = node else continue
    factor = if group.kind is :kit(_) { "" } else { " {group.kind.label(rows)}" }
    tally(group.members, part, rows, "{factor}{factors}", edit terms)
  }
}
