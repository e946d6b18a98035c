// Where the drawing and engineering's parts list disagree.
import big { Integer }
import ./assembly { Group, PartNumber, has_part }
import ./catalog { is_kit_of }
import ./figure { Figure }
import ./parts_list { PartsList, count_in_kit }
import ./quantity { quantity, quantity_in_kit, times_built, times_packed }
import ./sale { is_loose, is_packed_in, sale }

// `pictured` is what the job has, shown or not, and `listed` is what engineering has.
pub type Difference =
  | not_listed(pictured: Integer)
  | not_pictured(listed: Integer)
  | quantity(pictured: Integer, listed: Integer)
  // Engineering sells the part only in these kits, but a piece of it is outside any kit.
  | outside_kit(listed: List<PartNumber>)
  // The job has the part only in these kits, but engineering sells it alone.
  | sold_alone(pictured: List<PartNumber>)
  | other_kit(pictured: List<PartNumber>, listed: List<PartNumber>)
  // The total and the kits agree, but not how many go in these kits.
  | kit_counts(List<KitCount>)
  // Two kits have this number, and hold different things.
  | uneven_kits

pub data KitCount { kit: PartNumber, pictured: Integer, listed: Integer }
pub data Disagreement { part: PartNumber, difference: Difference }

// What a disagreement is about: how many there are, which kits a part is in, how many go in each,
// or what a kit holds.
pub type Topic = count | kits | kit_counts | contents

pub fn disagreements(figure: Figure, list: PartsList) -> List<Disagreement> {
  // No disagreement is missed or made up, and the figures and kits in each are the true ones.
  claim every part: PartNumber {
    every topic: Topic {
      reports(result, part, topic) == differs(figure, list, part, topic)
    }
  }

  claim every found in result { is_true(found.difference, figure, list, found.part) }
  claim are_distinct(result)

  in_job = assembly.parts(figure.nodes)
  parts = in_job + list.keys().filter(part => not in_job.has(part))

  var found = List<Disagreement>()
  for at, next in parts {
    invariant every part: PartNumber {
      every topic: Topic {
        reports(found, part, topic)
          == (parts[..at].has(part) and differs(figure, list, part, topic))
      }
    }

    invariant every it in found { is_true(it.difference, figure, list, it.part) }
    invariant are_distinct(found) and every it in found { parts[..at].has(it.part) }

    prove not parts[..at].has(next)
    found.append(compare_part(figure, list, next))
  }

  found
}

spec fn reports(found: [Disagreement], part: PartNumber, topic: Topic) -> Bool {
  any it in found { it.part == part and topic_of(it.difference) == topic }
}

// Nothing is reported twice.
spec fn are_distinct(found: [Disagreement]) -> Bool {
  every i, a in found {
    every j, b in found {
      i == j or a.part != b.part or topic_of(a.difference) != topic_of(b.difference)
    }
  }
}

pub spec fn topic_of(difference: Difference) -> Topic {
  match difference {
    :not_listed(_) | :not_pictured(_) | :quantity(_, _) => :count
    :outside_kit(_) | :sold_alone(_) | :other_kit(_, _) => :kits
    :kit_counts(_) => :kit_counts
    :uneven_kits => :contents
  }
}

pub spec fn differs(figure: Figure, list: PartsList, part: PartNumber, topic: Topic) -> Bool {
  match topic {
    :count => is_miscounted(figure, list, part)
    :kits => is_sold_otherwise(figure, list, part)
    :kit_counts => is_mispacked(figure, list, part)
    :contents => is_uneven(figure, part)
  }
}

spec fn is_miscounted(figure: Figure, list: PartsList, part: PartNumber) -> Bool {
  listed = list.get(part) else return has_part(figure.nodes, part)
  listed.quantity.value() != times_built(figure.nodes, part, figure.rows)
}

// A part that either side lacks is a miscount, and has no kits to compare.
spec fn is_sold_otherwise(figure: Figure, list: PartsList, part: PartNumber) -> Bool {
  listed = list.get(part) else return false
  if is_loose(figure.nodes, part) { return not listed.kits.is_empty() }
  has_part(figure.nodes, part) and not are_nearest_kits(listed.kits.keys(), figure, part)
}

// They're just the kits that are the nearest around one of the part's pieces, shown or not.
spec fn are_nearest_kits(kits: [PartNumber], figure: Figure, part: PartNumber) -> Bool {
  every kit: PartNumber { kits.has(kit) == is_packed_in(figure.nodes, part, kit) }
}

// A wrong total or a wrong kit already says that the counts in the kits can't all be right.
spec fn is_mispacked(figure: Figure, list: PartsList, part: PartNumber) -> Bool {
  listed = list.get(part) else return false
  not listed.kits.is_empty()
    and not is_miscounted(figure, list, part)
    and not is_sold_otherwise(figure, list, part)
    and any kit: PartNumber { differs_in_kit(figure, list, part, kit) }
}

spec fn differs_in_kit(figure: Figure, list: PartsList, part: PartNumber, kit: PartNumber) -> Bool {
  times_packed(figure.nodes, part, kit, figure.rows) != count_in_kit(list, part, kit)
}

// Each kit is there once, in order, with the count that each side really has.
spec fn are_true_counts(
  counts: [KitCount],
  figure: Figure,
  list: PartsList,
  part: PartNumber,
) -> Bool {
  every i, count in counts {
    count.pictured.value() == times_packed(figure.nodes, part, count.kit, figure.rows)
      and count.listed.value() == count_in_kit(list, part, count.kit)
      and every earlier in counts[..i] { earlier.kit < count.kit }
  }
}

pub spec fn is_uneven(figure: Figure, part: PartNumber) -> Bool {
  any one: Group {
    any other: Group {
      is_kit_of(figure, one, part)
        and is_kit_of(figure, other, part)
        and not hold_alike(figure, one, other)
    }
  }
}

pub spec fn hold_alike(figure: Figure, one: Group, other: Group) -> Bool {
  every part: PartNumber {
    times_built(one.members, part, figure.rows) == times_built(other.members, part, figure.rows)
  }
}

// All that the difference says of the two sides is so.
spec fn is_true(difference: Difference, figure: Figure, list: PartsList, part: PartNumber) -> Bool {
  count = times_built(figure.nodes, part, figure.rows)
  entry = list.get(part)
  is_only_packed = has_part(figure.nodes, part) and not is_loose(figure.nodes, part)
  match difference {
    :not_listed(pictured) => entry is none and pictured.value() == count
    :not_pictured(listed) => entry?.quantity == listed and not has_part(figure.nodes, part)
    :quantity(pictured, listed) => entry?.quantity == listed and pictured.value() == count > 0
    :outside_kit(listed) => entry?.kits.keys() == listed and is_loose(figure.nodes, part)
    :sold_alone(pictured) => entry is some(it)
      and it.kits.is_empty()
      and is_only_packed
      and are_nearest_kits(pictured, figure, part)
    :other_kit(pictured, listed) => entry?.kits.keys() == listed
      and not listed.is_empty()
      and is_only_packed
      and are_nearest_kits(pictured, figure, part)
    :kit_counts(counts) => are_true_counts(counts, figure, list, part) and every kit: PartNumber {
      counts.any(it => it.kit == kit) == differs_in_kit(figure, list, part, kit)
    }
    :uneven_kits => is_uneven(figure, part)
  }
}

fn compare_part(figure: Figure, list: PartsList, part: PartNumber) -> List<Disagreement> {
  proved require list.has(part) or has_part(figure.nodes, part)
  claim every found in result {
    found.part == part and is_true(found.difference, figure, list, part)
  }

  claim every topic: Topic {
    reports(result, part, topic) == differs(figure, list, part, topic)
  }

  claim are_distinct(result)

  (total, kits) = (count_difference(figure, list, part), kit_difference(figure, list, part))
  in_kits = if total is none and kits is none {
    kit_count_difference(figure, list, part)
  } else {
    none
  }

  uneven: Difference? = if has_uneven_kits(figure, part) { :uneven_kits } else { none }
  [total, kits, in_kits, uneven].filter_map(difference => some(Disagreement {
    part,
    difference: try difference,
  }))
}

fn count_difference(figure: Figure, list: PartsList, part: PartNumber) -> Difference? {
  pictured = quantity(figure.nodes, part, figure.rows)
  listed = list.get(part)?.quantity else return :not_listed(pictured)
  if pictured.compare(listed) == 0 { return none }
  if pictured.is_zero() { :not_pictured(listed) } else { :quantity(pictured, listed) }
}

fn kit_difference(figure: Figure, list: PartsList, part: PartNumber) -> Difference? {
  claim (result is not none) == is_sold_otherwise(figure, list, part)
  claim if result is some(it) { topic_of(it) == :kits and is_true(it, figure, list, part) }

  listed = (try list.get(part)).kits.keys()
  match sale(figure.nodes, part, []) {
    :alone(_) => if listed.is_empty() { none } else { :outside_kit(listed) }
    :only_in(pictured) if pictured.is_empty() or Set.of(pictured) == Set.of(listed) => none
    :only_in(pictured) if listed.is_empty() => :sold_alone(pictured)
    :only_in(pictured) => :other_kit(pictured, listed)
  }
}

fn kit_count_difference(figure: Figure, list: PartsList, part: PartNumber) -> Difference? {
  proved require not is_miscounted(figure, list, part) and not is_sold_otherwise(figure, list, part)
  claim (result is not none) == is_mispacked(figure, list, part)
  claim if result is some(it) {
    topic_of(it) == :kit_counts and is_true(it, figure, list, part)
  }

  listed = (try list.get(part)).kits
  if listed.is_empty() { return none }
  prove every kit: PartNumber {
    listed.has(kit) or not differs_in_kit(figure, list, part, kit)
  }

  kits = listed.keys().sorted()
  var counts = List<KitCount>()
  for at, next in kits {
    invariant every kit: PartNumber {
      counts.any(count => count.kit == kit)
        == (kits[..at].has(kit) and differs_in_kit(figure, list, part, kit))
    }

    invariant are_true_counts(counts, figure, list, part)

    prove not kits[..at].has(next)
    prove every count in counts { count.kit < next }
    pictured = quantity_in_kit(figure.nodes, part, next, figure.rows)
    if pictured.compare(listed[next]) != 0 {
      counts.push(KitCount { kit: next, pictured, listed: listed[next] })
    }
  }

  if counts.is_empty() { none } else { :kit_counts(counts) }
}

fn has_uneven_kits(figure: Figure, part: PartNumber) -> Bool {
  claim result == is_uneven(figure, part)

  kits = catalog.kits_numbered(figure, part)
  kits.any(kit => not have_same_contents(figure, kit, kits[0]))
}

fn have_same_contents(figure: Figure, one: Group, other: Group) -> Bool {
  claim result == hold_alike(figure, one, other)

  (ours, theirs) = (catalog.contents(figure, one), catalog.contents(figure, other))
  prove every part, count in ours {
    if theirs.get(part) is some(it) { (count == it) == (count.value() == it.value()) }
  } by {
    if theirs.get(part) is some(it) { count.equals_by_value(it) }
  }

  ours == theirs
}

// Finds a listed part that the job lacks, and whose number is one slip of the keys from this one.
pub fn likely_meant(part: PartNumber, all: [Disagreement]) -> PartNumber? {
  all.first_where(
    it => it.difference is :not_pictured(_) and is_slip(part.bytes, it.part.bytes)
  )?.part
}

// A slip changes, adds or drops one character, or swaps two neighbors.
fn is_slip(typed: [u8], meant: [u8]) -> Bool {
  start = typed.common_prefix(meant).size
  end = typed[start..].common_suffix(meant[start..]).size
  (a, b) = (typed[start..typed.size - end], meant[start..meant.size - end])
  (a.size <= 1 and b.size <= 1) or (a.size == 2 and a.reversed() == b)
}
