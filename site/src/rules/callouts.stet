// The numbers in the balloons. A callout belongs to a part number, and never to a piece.
import json { Json }
import ./assembly { PartNumber }

pub const max_typed = 999

pub type TypedCallout = Int where 1 <= it <= max_typed

pub fn typed_callout(text: Str) -> TypedCallout? {
  TypedCallout.of(try text.trim().bytes.parse_digits(10))
}

// Callout 1 is the first place. A place is empty when its part has left the job, so that the
// other numbers don't shift while the author works, or when she has typed a later one. `typed` has
// the parts whose callouts she chose herself.
pub data Callouts { places: List<PartNumber?> = [], typed: List<PartNumber> = [] }

pub Callouts is Json { omits_defaults = true }

pub fn Callouts.number_of(self, part: PartNumber) -> Int? { (try @places.find(part)) + 1 }

pub proof fn identical_parts_share_a_number(callouts: Callouts, a: PartNumber, b: PartNumber) {
  require callouts.number_of(a) is not none
  claim (callouts.number_of(a) == callouts.number_of(b)) == (a == b)
}

// Returns callouts for just these parts. Each newcomer takes the lowest number that's free.
pub fn Callouts.following(self, parts: [PartNumber]) -> Callouts {
  claim every part: PartNumber { result.places.has(part) == parts.has(part) }
  claim every part: PartNumber {
    result.typed.has(part) == (@typed.has(part) and parts.has(part))
  }

  claim every at, place in @places {
    if place is some(part) and parts.has(part) { result.places.get(at) == some(place) }
  }

  claim every part in parts {
    if @number_of(part) is some(number) { result.number_of(part) == number }
  }

  var places =
    @places.map(place => if place is some(part) and parts.has(part) { place } else { none })
  for part in parts {
    if places.has(part) { continue }
    if places.find(none) is some(free) { places[free] = part } else { places.push(part) }
  }

  Callouts { places, typed: @typed.filter(part => parts.has(part)) }
}

// Frees the part's old callout. The caller has to see that no other part needs the new one.
pub fn Callouts.set(edit self, part: PartNumber, callout: TypedCallout) {
  @places = @places.map(place => if place == part { none } else { place })
  if @places.size < callout { @places.grow_by(callout - @places.size, none) }
  @places[callout - 1] = part
  @typed.push_unique(part)
}

pub fn Callouts.release(edit self, part: PartNumber) { @typed.retain(other => other != part) }

pub fn Callouts.only_typed(self) -> Callouts { @following(@typed) }
