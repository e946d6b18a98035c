// The numbers in the balloons. A callout belongs to a part number, and never to a piece.
import ./assembly { PartNumber }

// Callout 1 is the first place. A place is empty when its part has left the drawing, so that the
// other numbers don't shift while the author works.
pub data Callouts { places: List<PartNumber?> = [] }

pub fn Callouts.number_of(self, part: PartNumber) -> Int? { (try @places.find(part)) + 1 }

pub proof fn identical_parts_share_a_number(callouts: Callouts, a: PartNumber, b: PartNumber) {
  require callouts.number_of(a) is not none
  claim (callouts.number_of(a) == callouts.number_of(b)) == (a == b)
}

// Returns callouts for just these parts. Each newcomer takes the lowest number that's free.
pub fn Callouts.following(self, parts: [PartNumber]) -> Callouts {
  claim every part: PartNumber { result.places.has(part) == parts.has(part) }
  claim every at, place in @places {
    if place is some(part) and parts.has(part) { result.places.get(at) == some(place) }
  }

  claim every part in parts {
    if @number_of(part) is some(number) { result.number_of(part) == number }
  }

  var places =
    @places.map(place => if place is some(part) and parts.has(part) { place } else { none })
  for part in parts {
    if places.has(part) { continue }
    if places.find(none) is some(free) { places[free] = part } else { places.push(part) }
  }

  Callouts { places }
}
