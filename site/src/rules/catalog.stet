// The lines of the catalog page, which is what a customer orders from.
import big { Integer }
import ./assembly { Group, PartNumber, has_part }
import ./figure { Figure }
import ./parts_list { PartsList }
import ./quantity { quantity, quantity_not_shown, times_built, times_unseen }
import ./sale { Sale, is_loose, is_packed_in, sale }

// `unshown` is how much of the quantity isn't shown.
pub data Line {
  callout: Int,
  part: PartNumber,
  quantity: Integer,
  sale: Sale,
  has_balloon: Bool,
  unshown: Integer,
}

pub fn lines(figure: Figure, list: PartsList) -> List<Line> {
  // Every part, shown or not, has one line, with a callout of its own, and nothing else has any.
  claim every part: PartNumber {
    has_part(figure.nodes, part) == result.any(line => line.part == part)
  }

  claim every i, a in result {
    every j, b in result { i == j or (a.part != b.part and a.callout != b.callout) }
  }

  claim every line in result { figure.callout(line.part) == line.callout }
  claim every i in 1..result.size { result[i - 1].callout < result[i].callout }
  claim every line in result { is_counted_right(line, figure) }
  claim every line in result { is_sold_right(line, figure, list) }
  claim every line in result { is_shown_right(line, figure) }

  parts = assembly.parts(figure.nodes).sorted_by(part => figure.callout(part) else 0)

  // Sorting leaves each part there once.
  prove every i, a in parts {
    every j, b in parts { i == j or a != b }
  }

  shown = assembly.shown_parts(figure.nodes)
  parts.map(part => line_for(figure, list, part, shown.has(part)))
}

spec fn is_counted_right(line: Line, figure: Figure) -> Bool {
  line.quantity.value() == times_built(figure.nodes, line.part, figure.rows)
}

spec fn is_shown_right(line: Line, figure: Figure) -> Bool {
  line.has_balloon == assembly.shows_part(figure.nodes, line.part)
    and line.unshown.value() == times_unseen(figure.nodes, line.part, figure.rows)
}

spec fn is_sold_right(line: Line, figure: Figure, list: PartsList) -> Bool {
  listed_kits = list.get(line.part)?.kits.keys() else []
  (line.sale is :alone(_)) == (is_loose(figure.nodes, line.part) and listed_kits.is_empty())
    and (line.sale is :alone(_) or not line.sale.kits().is_empty())
    and every kit: PartNumber {
      line.sale.kits().has(kit)
        == (is_packed_in(figure.nodes, line.part, kit) or listed_kits.has(kit))
    }
}

fn line_for(figure: Figure, list: PartsList, part: PartNumber, has_balloon: Bool) -> Line {
  proved require has_balloon == assembly.shows_part(figure.nodes, part)
  claim result.part == part and figure.callout(part) == result.callout
  claim is_counted_right(result, figure) and is_shown_right(result, figure)
  claim is_sold_right(result, figure, list)

  Line {
    callout: figure.callout(part) else panic("every part of a figure has a callout"),
    part,
    quantity: quantity(figure.nodes, part, figure.rows),
    sale: sale(figure.nodes, part, list.get(part)?.kits.keys() else []),
    has_balloon,
    unshown: quantity_not_shown(figure.nodes, part, figure.rows),
  }
}

pub spec fn is_kit_of(figure: Figure, kit: Group, part: PartNumber) -> Bool {
  kit.kind == :kit(part) and assembly.all_nodes(figure.nodes).has(:group(kit))
}

pub fn kits_numbered(figure: Figure, part: PartNumber) -> List<Group> {
  claim every kit: Group { result.has(kit) == is_kit_of(figure, kit, part) }

  assembly.groups(figure.nodes).filter(group => group.kind == :kit(part))
}

// Returns how many of each part come in one such kit.
pub fn contents(figure: Figure, kit: Group) -> Map<PartNumber, Integer> {
  claim every part: PartNumber { result.has(part) == has_part(kit.members, part) }
  claim every part, count in result {
    count.value() == times_built(kit.members, part, figure.rows) and count.value() > 0
  }

  claim every i in 1..result.size {
    (figure.callout(result.keys()[i - 1]) else 0) <= (figure.callout(result.keys()[i]) else 0)
  }

  parts = assembly.parts(kit.members).sorted_by(part => figure.callout(part) else 0)
  prove parts.all_distinct(part => part)
  Map.of(parts, part => (part, quantity(kit.members, part, figure.rows)))
}

pub data Included { callout: Int, part: PartNumber, count: Integer }

// What the catalog says that a part includes. If several kits have its number and they differ,
// that's one kit's contents, and a disagreement.
pub fn includes(figure: Figure, part: PartNumber) -> List<Included> {
  claim if any kit: Group { is_kit_of(figure, kit, part) } {
    any kit: Group {
      is_kit_of(figure, kit, part) and are_contents(result, figure, kit)
    }
  } else {
    result.is_empty()
  }

  claim every i in 1..result.size { result[i - 1].callout < result[i].callout }

  kits = kits_numbered(figure, part)
  kit = kits.first() else return []
  items_in(figure, kit)
}

fn items_in(figure: Figure, kit: Group) -> List<Included> {
  claim are_contents(result, figure, kit)
  claim every i in 1..result.size { result[i - 1].callout < result[i].callout }

  contents(figure, kit).map((held, count) => Included {
    callout: figure.callout(held) else panic("every part of a figure has a callout"),
    part: held,
    count,
  })
}

// Each part in the kit, at any depth, is there once, with its callout and its count for one kit.
spec fn are_contents(items: [Included], figure: Figure, kit: Group) -> Bool {
  (every part: PartNumber {
    has_part(kit.members, part) == items.any(item => item.part == part)
  })
    and every i, item in items {
      figure.callout(item.part) == item.callout
        and item.count.value() == times_built(kit.members, item.part, figure.rows)
        and every earlier in items[..i] { earlier.part != item.part }
    }
}

// What the catalog prints beside a line, about the kits that it's in, what it holds and what isn't
// shown.
pub fn remarks(figure: Figure, line: Line) -> Text {
  claim result.starts_with("Not sold alone.") == (line.sale is :only_in(_))
  claim result.ends_with("Not shown.") != line.has_balloon

  kits = line.sale.kits().map(kit => kit_reference(figure, kit)).join(" or ")
  prove kits.is_empty() or ends_in_reference(kits)
  var sentences = List<Text>()
  match line.sale {
    :only_in(_) => sentences.push("Not sold alone. In {kits}.")
    :alone(_) => if not kits.is_empty() { sentences.push("Also in {kits}.") }
  }

  items = includes(figure, line.part).map(item_reference)
  noun = if items.size == 1 { "ref" } else { "refs" }
  if not items.is_empty() { sentences.push("Includes {noun} {items.join(", ")}.") }
  prove items.is_empty() or ends_in_reference(items.join(", "))
  prove every sentence in sentences { sentence.size >= 10 and not sentence.ends_with("Not shown.") }
  if not line.has_balloon {
    sentences.push("Not shown.")
  } else if not line.unshown.is_zero() {
    sentences.push("Quantity includes {line.unshown} not shown.")
  }

  sentences.join(" ")
}

// Engineering may name a kit that isn't in the job, and has no callout to point to.
fn kit_reference(figure: Figure, kit: PartNumber) -> Text {
  claim ends_in_reference(result)

  if figure.callout(kit) is some(callout) { "kit {callout} ({kit})" } else { "kit {kit}" }
}

// No reference ends as "shown" does, since a part number has no small letters.
spec fn ends_in_reference(text: Str) -> Bool { text.size > 0 and text[text.size - 1] != 'n' }

fn item_reference(item: Included) -> Text {
  claim ends_in_reference(result)

  if item.count.to_int() == 1 { "{item.callout}" } else { "{item.callout} (×{item.count})" }
}
