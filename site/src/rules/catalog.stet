// The lines of the catalog page, which is what a customer orders from.
import big { Integer }
import ./assembly { Group, PartNumber, is_drawn }
import ./figure { Figure }
import ./parts_list { PartsList }
import ./quantity { built, quantity }
import ./sale { Sale, is_loose, is_packed_in, sale }

pub data Line { callout: Int, part: PartNumber, quantity: Integer, sale: Sale }

pub fn lines(figure: Figure, list: PartsList) -> List<Line> {
  // Every part that's drawn has one line, with a callout of its own, and nothing else has any.
  claim every part: PartNumber {
    is_drawn(figure.nodes, part) == result.any(line => line.part == part)
  }

  claim every i, a in result {
    every j, b in result { i == j or (a.part != b.part and a.callout != b.callout) }
  }

  claim every line in result { figure.callout(line.part) == line.callout }
  claim every line in result { is_counted_right(line, figure) }
  claim every line in result { is_sold_right(line, figure, list) }

  assembly.parts(figure.nodes)
    .sorted_by(part => figure.callout(part) else 0)
    .map(part => line_for(figure, list, part))
}

spec fn is_counted_right(line: Line, figure: Figure) -> Bool {
  line.quantity.value() == built(figure.nodes, figure.rows).count(number => number == line.part)
}

spec fn is_sold_right(line: Line, figure: Figure, list: PartsList) -> Bool {
  listed_kits = list.get(line.part)?.kits else []
  (line.sale is :alone(_)) == (is_loose(figure.nodes, line.part) and listed_kits.is_empty())
    and (line.sale is :alone(_) or not line.sale.kits().is_empty())
    and every kit: PartNumber {
      line.sale.kits().has(kit)
        == (is_packed_in(figure.nodes, line.part, kit) or listed_kits.has(kit))
    }
}

fn line_for(figure: Figure, list: PartsList, part: PartNumber) -> Line {
  Line {
    callout: figure.callout(part) else panic("every part of a figure has a callout"),
    part,
    quantity: quantity(figure.nodes, part, figure.rows),
    sale: sale(figure.nodes, part, list.get(part)?.kits else []),
  }
}

pub fn kits_numbered(figure: Figure, part: PartNumber) -> List<Group> {
  assembly.groups(figure.nodes).filter(group => group.kind == :kit(part))
}

// Returns how many of each part come in one such kit.
pub fn contents(figure: Figure, kit: Group) -> Map<PartNumber, Integer> {
  parts = assembly.parts(kit.members).sorted_by(part => figure.callout(part) else 0)
  Map.of(parts, part => (part, quantity(kit.members, part, figure.rows)))
}

// What the catalog prints beside a line, about the kits that it's in and what it holds.
pub fn remarks(figure: Figure, line: Line) -> Text {
  kits = line.sale.kits().map(kit => kit_reference(figure, kit)).join(" or ")
  var sentences = List<Text>()
  match line.sale {
    :only_in(_) => sentences.push("Not sold alone. In {kits}.")
    :alone(_) => if not kits.is_empty() { sentences.push("Also in {kits}.") }
  }

  if kits_numbered(figure, line.part).first() is some(kit) {
    items = contents(figure, kit).map((part, count) => item_reference(figure, part, count))
    noun = if items.size == 1 { "ref" } else { "refs" }
    if not items.is_empty() { sentences.push("Includes {noun} {items.join(", ")}.") }
  }

  sentences.join(" ")
}

// Engineering may name a kit that isn't on the drawing, and so has no callout.
fn kit_reference(figure: Figure, kit: PartNumber) -> Text {
  if figure.callout(kit) is some(callout) { "kit {callout} ({kit})" } else { "kit {kit}" }
}

fn item_reference(figure: Figure, part: PartNumber, count: Integer) -> Text {
  callout = figure.callout(part) else panic("every part of a figure has a callout")
  if count.to_int() == 1 { "{callout}" } else { "{callout} (×{count})" }
}
