// The groups that something can be put in, as a menu lists them.
import ./drawing/planter
import ./rules/assembly { Group, Piece }
import ./rules/figure { Figure }

pub const no_group = "No group"

pub data Destination { group: Group, label: Text }

// They're in the order of the Groups tree.
pub fn destinations(figure: Figure) -> List<Destination> {
  // No two choices read the same, whatever the groups are called.
  claim every i, choice in result {
    choice.label != no_group and every earlier in result[..i] { earlier.label != choice.label }
  }

  groups = assembly.groups(figure.nodes)
  names = groups.map(group => as_shown(group.name))
  var found = List<Destination>()
  for at, group in groups {
    is_shared = names.count(name => name == names[at]) > 1 or names[at] == no_group
    plain = if is_shared { "{names[at]} ({as_shown(details(figure, group))})" } else { names[at] }
    var label = copy plain, place = 1
    while label == no_group or found.any(other => other.label == label) {
      place += 1
      label = "{plain} #{place}"
    }

    found.push(Destination { group, label })
  }

  found
}

// A browser shows several spaces as one.
fn as_shown(text: Str) -> Text { text.words().list().join(" ") }

fn details(figure: Figure, group: Group) -> Text {
  around = (assembly.path_to(figure.nodes, :group(group.id)) else []).last()?.name else "no group"
  pieces = assembly.pieces(group.members)
  first = pieces.first() else panic("no group is empty")
  others = if pieces.size > 1 { " and {pieces.size - 1} more" } else { "" }
  "{group.kind.label(figure.rows)}, in {around}, with {title(first)}{others}"
}

fn title(piece: Piece) -> Text {
  if not piece.is_drawn() { return "{piece.number else ""} not shown" }
  shape = planter.pieces[piece.id].shape.title
  if piece.number is some(number) { "{shape} {number}" } else { "{shape}" }
}
