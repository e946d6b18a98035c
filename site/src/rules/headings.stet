// Which column of engineering's list holds what. Only the headings decide, and never their order.
import unicode
import ./parts_list { Unreadable }

pub data Columns { number: Int, quantity: Int, description: Int?, kit: Int? }

table Role    | heading: Str       | other_headings: [Str] {
  number      | "Part number"      | ["part no", "part no.", "part", "number"]
  quantity    | "Quantity"         | ["qty", "qty."]
  description | "Description"      | ["name"]
  kit         | "Sold only in kit" | ["kit"]
}

pub fn find_columns(headings: [Text]) -> Columns fails Unreadable {
  claim if succeeds { are_best(result, headings) }

  number = column_for(:number, headings) else fail missing(:number)
  quantity = column_for(:quantity, headings) else fail missing(:quantity)
  description = column_for(:description, headings)
  kit = column_for(:kit, headings)

  unclear = headings.filter(heading => may_give_kits(heading, kit.map(at => headings[at])))
  if not unclear.is_empty() {
    fail Unreadable {
      message: "It's unclear whether {quoted(unclear, "or")} says which kit a part is sold in. "
        + "Rename it “{Role.kit.heading}” or remove it.",
    }
  }

  Columns { number, quantity, description, kit }
}

// If a column like this were ignored, a kit's pieces might be sold alone. `chosen` is the heading
// of the column that kits would be read from.
fn may_give_kits(heading: Str, chosen: Text?) -> Bool {
  name = folded(heading)
  rival = chosen else return name.contains("kit") or name.contains("sold")
  name.contains("sold") and folded(rival) != folded(Role.kit.heading)
}

// Each role has its best column, and a list isn't taken to sell everything alone while any heading
// speaks of kits. Only “Sold only in kit” outranks a heading that speaks of what's sold.
pub spec fn are_best(columns: Columns, headings: [Text]) -> Bool {
  is_best(columns.number, :number, headings)
    and is_best(columns.quantity, :quantity, headings)
    and is_best(columns.description, :description, headings)
    and is_best(columns.kit, :kit, headings)
    and (columns.kit is not none
      or every heading in headings { not folded(heading).contains("kit") })
    and ((columns.kit is some(at) and folded(headings[at]) == "sold only in kit")
      or every heading in headings { not folded(heading).contains("sold") })
}

// The column that's read has a better right than every other, and none is overlooked.
spec fn is_best(column: Int?, role: Role, headings: [Text]) -> Bool {
  at = column else return every heading in headings { right_to(role, heading) == 0 }
  0 <= at < headings.size
    and right_to(role, headings[at]) > 0
    and every other, heading in headings {
      other == at or right_to(role, heading) < right_to(role, headings[at])
    }
}

pub fn has_required(headings: [Text]) -> Bool {
  [Role.number, :quantity].all(role => headings.any(heading => right_to(role, heading) > 0))
}

fn column_for(role: Role, headings: [Text]) -> Int? {
  claim if succeeds { is_best(result, role, headings) }

  best = try headings.map(heading => right_to(role, heading)).max()
  if best == 0 { return none }
  rivals = headings.filter(heading => right_to(role, heading) == best)
  if rivals.size > 1 {
    fail Unreadable {
      message: "{quoted(rivals, "and")} could each be the “{role.heading}” column. "
        + "Keep one, and rename or remove the rest.",
    }
  }

  headings.find_where(heading => right_to(role, heading) == best)
}

// A role's own heading outranks its other headings, and anything else has no right to it.
fn right_to(role: Role, heading: Str) -> Int {
  name = folded(heading)
  if name == folded(role.heading) { 2 } else if role.other_headings.has(name) { 1 } else { 0 }
}

fn folded(heading: Str) -> Text { unicode.trim(heading).lower_ascii() }

fn missing(role: Role) -> Unreadable {
  Unreadable { message: "The first line needs a column called “{role.heading}”." }
}

fn quoted(headings: [Text], conjunction: Str) -> Text {
  headings.map(heading => "“{unicode.trim(heading)}”").join(" {conjunction} ")
}
