// Says each kind of disagreement in words that engineering would follow.
import big { Integer }
import ./assembly { PartNumber }
import ./reconcile { Difference, KitCount }

pub fn explain(difference: Difference) -> Text {
  match difference {
    :not_listed(pictured) => "The drawing has {pictured}, but engineering doesn't list it."
    :not_pictured(listed) => "Engineering lists {listed}, but nothing has this number."
    :quantity(pictured, listed) =>
      "The drawing has {pictured}, but engineering lists {listed}{multiple(pictured, listed)}."
    :outside_kit(listed) =>
      "Engineering sells it only in {either(listed)}, but it's drawn outside any kit."
    :sold_alone(pictured) =>
      "It's drawn only in {either(pictured)}, but engineering sells it alone."
    :other_kit(pictured, listed) =>
      "It's drawn in {either(pictured)}, but engineering sells it in {either(listed)}."
    :kit_counts(counts) => counts.map(explain_count).join(" ")
    :uneven_kits => "Two kits on the drawing have this number, but hold different parts."
  }
}

fn explain_count(count: KitCount) -> Text {
  "In {count.kit} the drawing has {count.pictured}, but engineering lists {count.listed}."
}

// An exact multiple often means that a repeat hasn't been marked.
fn multiple(pictured: Integer, listed: Integer) -> Text {
  division = listed.div_rem_floor(pictured) else return ""
  if listed.is_zero() or not division.remainder.is_zero() { return "" }
  ", which is {division.quotient} times as many"
}

fn either(kits: [PartNumber]) -> Text { kits.map(kit => "{kit}").join(" or ") }
