// Edits to an assembly's tree. Whether the outcome makes sense is for figure.stet to say.
import ./assembly { Group, Item, Node, PartNumber }

pub fn set_number(edit nodes: List<Node>, ids: [Int], number: PartNumber?) {
  for edit node in nodes {
    match edit node {
      :piece(piece) => if ids.has(piece.id) { piece.number = number }
      :group(group) => set_number(edit group.members, ids, number)
    }
  }
}

// The pieces take in part of this group, and something outside it too.
pub data Straddled { name: Text }

// Puts the pieces in a new group, where they stand. A group that's chosen whole goes in whole.
pub fn wrap(edit nodes: List<Node>, ids: [Int], wrapper: Group) fails Straddled {
  first = nodes.find_where(node => has_any(node, ids)) else return
  members = nodes.filter(node => has_any(node, ids))
  for member in members {
    :group(group) = member else continue
    if group.piece_ids().all(id => ids.has(id)) { continue }
    if members.size > 1 { fail Straddled { name: group.name } }
    if edit nodes[first] is :group(around) { return wrap(edit around.members, ids, wrapper) }
  }

  nodes.retain(node => not has_any(node, ids))
  nodes.insert(first, :group(Group { ..wrapper, members }))
}

fn has_any(node: Node, ids: [Int]) -> Bool {
  assembly.pieces([node]).any(piece => ids.has(piece.id))
}

// Puts any number of nodes in an item's place.
pub fn substitute(edit nodes: List<Node>, item: Item, others: List<Node>) {
  if nodes.find_where(node => node.item() == item) is some(at) {
    return nodes.replace_range(at, at + 1, copy others)
  }

  for edit node in nodes {
    if edit node is :group(group) { substitute(edit group.members, item, others) }
  }
}

// Moves an item into a group, or to the top if `into` is none. It goes last unless it's `before` a
// member. Nothing happens if the group is missing, or is within the item.
pub fn move(edit nodes: List<Node>, item: Item, into: Int?, before: Item?) {
  moved = copy (assembly.flattened(nodes).first_where(node => node.item() == item) else return)
  var rest = copy nodes
  substitute(edit rest, item, [])
  if into is some(id) {
    var parent = copy (assembly.groups(rest).first_where(group => group.id == id) else return)
    insert(edit parent.members, moved, before)
    substitute(edit rest, :group(id), [:group(parent)])
  } else {
    insert(edit rest, moved, before)
  }

  nodes = rest
}

// Returns what to move so that these pieces go into a group. A group that's chosen whole goes
// whole, so that a kit isn't broken up by accident, unless it holds the destination.
pub fn covering(nodes: [Node], ids: [Int], into: Int?) -> List<Item> {
  var items = List<Item>()
  for node in nodes {
    is_whole = assembly.pieces([node]).all(piece => ids.has(piece.id))
    if is_whole and not assembly.groups([node]).any(group => group.id == into) {
      items.push(node.item())
    } else if node is :group(group) {
      items.append(covering(group.members, ids, into))
    }
  }

  items
}

fn insert(edit nodes: List<Node>, added: Node, before: Item?) {
  nodes.insert(nodes.find_where(node => node.item() == before) else nodes.size, added)
}

pub fn drop_empty_groups(edit nodes: List<Node>) {
  for edit node in nodes {
    if edit node is :group(group) { drop_empty_groups(edit group.members) }
  }

  nodes.retain(node => not (node is :group(group) and group.members.is_empty()))
}
