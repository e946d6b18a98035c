// Where the drawing and engineering's parts list disagree.
import big { Integer }
import ./assembly { PartNumber }
import ./catalog
import ./figure { Figure }
import ./parts_list { PartsList }
import ./quantity { quantity, times_built }
import ./sale { sale }

pub type Difference =
  | not_listed(pictured: Integer)
  | not_pictured(listed: Integer)
  | quantity(pictured: Integer, listed: Integer)
  // Engineering sells the part only in these kits, but a piece is drawn outside any kit.
  | outside_kit(listed: List<PartNumber>)
  // The part is drawn only in these kits, but engineering sells it alone.
  | sold_alone(pictured: List<PartNumber>)
  | other_kit(pictured: List<PartNumber>, listed: List<PartNumber>)
  // Two kits have this number, and hold different things.
  | uneven_kits

pub data Disagreement { part: PartNumber, difference: Difference }

pub fn disagreements(figure: Figure, list: PartsList) -> List<Disagreement> {
  // No miscount is missed, and none is made up.
  claim every part: PartNumber {
    reports_count(result, part) == is_miscounted(figure, list, part)
  }

  drawn = assembly.parts(figure.nodes)
  parts = drawn + list.keys().filter(part => not drawn.has(part))

  var found = List<Disagreement>()
  for at, next in parts {
    invariant every part: PartNumber {
      reports_count(found, part) == (parts[..at].has(part) and is_miscounted(figure, list, part))
    }

    found.append(compare_part(figure, list, next))
  }

  found
}

fn compare_part(figure: Figure, list: PartsList, part: PartNumber) -> List<Disagreement> {
  proved require list.has(part) or assembly.is_drawn(figure.nodes, part)
  claim every found in result { found.part == part }
  claim reports_count(result, part) == is_miscounted(figure, list, part)

  uneven: Difference? = if has_uneven_kits(figure, part) { :uneven_kits } else { none }
  [count_difference(figure, list, part), kit_difference(figure, list, part), uneven].filter_map(
    difference => some(Disagreement { part, difference: try difference })
  )
}

spec fn reports_count(found: [Disagreement], part: PartNumber) -> Bool {
  any it in found { it.part == part and is_about_count(it.difference) }
}

spec fn is_about_count(difference: Difference) -> Bool {
  difference is :not_listed(_) | :not_pictured(_) | :quantity(_, _)
}

spec fn is_miscounted(figure: Figure, list: PartsList, part: PartNumber) -> Bool {
  listed = list.get(part) else return assembly.is_drawn(figure.nodes, part)
  listed.quantity.value() != times_built(figure.nodes, part, figure.rows)
}

fn count_difference(figure: Figure, list: PartsList, part: PartNumber) -> Difference? {
  pictured = quantity(figure.nodes, part, figure.rows)
  listed = list.get(part)?.quantity else return :not_listed(pictured)
  if pictured.compare(listed) == 0 { return none }
  if pictured.is_zero() { :not_pictured(listed) } else { :quantity(pictured, listed) }
}

fn kit_difference(figure: Figure, list: PartsList, part: PartNumber) -> Difference? {
  listed = (try list.get(part)).kits
  match sale(figure.nodes, part, []) {
    :alone(_) => if listed.is_empty() { none } else { :outside_kit(listed) }
    :only_in(pictured) if pictured.is_empty() or Set.of(pictured) == Set.of(listed) => none
    :only_in(pictured) if listed.is_empty() => :sold_alone(pictured)
    :only_in(pictured) => :other_kit(pictured, listed)
  }
}

fn has_uneven_kits(figure: Figure, part: PartNumber) -> Bool {
  held = catalog.kits_numbered(figure, part).map(kit => catalog.contents(figure, kit))
  held.any(contents => contents != held[0])
}

// Finds a listed part that isn't pictured, and whose number is one slip of the keys from this one.
pub fn likely_meant(part: PartNumber, all: [Disagreement]) -> PartNumber? {
  all.first_where(
    it => it.difference is :not_pictured(_) and is_slip(part.bytes, it.part.bytes)
  )?.part
}

// A slip changes, adds or drops one character, or swaps two neighbors.
fn is_slip(typed: [u8], meant: [u8]) -> Bool {
  start = typed.common_prefix(meant).size
  end = typed[start..].common_suffix(meant[start..]).size
  (a, b) = (typed[start..typed.size - end], meant[start..meant.size - end])
  (a.size <= 1 and b.size <= 1) or (a.size == 2 and a.reversed() == b)
}
