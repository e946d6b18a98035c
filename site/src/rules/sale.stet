// Whether a customer can order a part alone, or has to order a kit to get it.
import ./assembly { Node, PartNumber, has_part }

pub type Sale = alone(also_in: List<PartNumber>) | only_in(kits: List<PartNumber>)

pub fn Sale.kits(self) -> List<PartNumber> {
  match self {
    :alone(kits) | :only_in(kits) => kits
  }
}

// `listed_kits` are the kits that engineering says the part is only sold in. Where engineering and
// the job disagree, the stricter one wins, so that nobody orders what can't be shipped.
pub fn sale(nodes: [Node], part: PartNumber, listed_kits: [PartNumber]) -> Sale {
  claim (result is :alone(_)) == (is_loose(nodes, part) and listed_kits.is_empty())
  claim every kit: PartNumber {
    result.kits().has(kit) == (is_packed_in(nodes, part, kit) or listed_kits.has(kit))
  }

  // Nobody is refused a part that's in the job without being told what to order instead.
  claim if has_part(nodes, part) and result is :only_in(kits) { not kits.is_empty() }
  claim has_part(nodes, part) or (result is :only_in(kits) and kits == listed_kits)

  wrappers = wrappers_of(nodes, part)
  var kits = listed_kits.list()
  for at, wrapper in wrappers {
    invariant every kit: PartNumber {
      kits.has(kit) == (listed_kits.has(kit) or wrappers[..at].has(kit))
    }

    if wrapper is some(kit) { kits.push_unique(kit) }
  }

  if wrappers.has(none) and listed_kits.is_empty() { :alone(kits) } else { :only_in(kits) }
}

// For each piece or kit with this number, shown or not, returns the nearest kit around it, or none
// if it's loose.
pub fn wrappers_of(
  nodes: [Node],
  part: PartNumber,
  around: PartNumber? = none,
) -> List<PartNumber?> {
  claim result.has(none) == (around is none and is_loose(nodes, part))
  claim every kit: PartNumber {
    result.has(kit) == (is_packed_in(nodes, part, kit) or (around == kit and is_loose(nodes, part)))
  }

  claim result.is_empty() != has_part(nodes, part)

  last = nodes.last() else return []
  var found = wrappers_of(nodes[..nodes.size - 1], part, around: around)
  if last.number() == part { found.push(around) }
  if last is :group(group) {
    nearest = if group.kind is :kit(number) { some(number) } else { around }
    found.append(wrappers_of(group.members, part, around: nearest))
  }

  found
}

// The part is somewhere that no kit encloses.
pub spec fn is_loose(nodes: [Node], part: PartNumber) -> Bool {
  claim if result { has_part(nodes, part) }

  last = nodes.last() else return false
  is_loose(nodes[..nodes.size - 1], part)
    or last.number() == part
    or (last is :group(group) and group.kind is not :kit(_) and is_loose(group.members, part))
}

// Someone who opened this kit would find the part, without having to open another.
pub spec fn is_packed_in(nodes: [Node], part: PartNumber, kit: PartNumber) -> Bool {
  claim if result { has_part(nodes, part) and has_part(nodes, kit) }

  last = nodes.last() else return false
  if is_packed_in(nodes[..nodes.size - 1], part, kit) { return true }
  :group(group) = last else return false
  (group.kind == :kit(kit) and is_loose(group.members, part))
    or is_packed_in(group.members, part, kit)
}
