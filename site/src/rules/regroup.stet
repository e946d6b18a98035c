// Edits to an assembly's tree. Whether the outcome makes sense is for flaws.stet to say.
import ./assembly { Group, Item, Kind, Node, PartNumber, Piece, Times, times_held, times_held_by }

// No piece is lost, doubled or given another number or count.
pub spec fn has_same_pieces(after: [Node], before: [Node]) -> Bool {
  every piece: Piece { times_held(after, piece) == times_held(before, piece) }
}

pub spec fn is_added(after: [Node], before: [Node], added: Piece) -> Bool {
  every piece: Piece {
    times_held(after, piece) == times_held(before, piece) + Int(piece == added)
  }
}

// The chosen pieces have just this number, the rest are as they were, and none is lost or doubled.
// One that isn't shown keeps its count, and is never left without a number.
pub spec fn is_renumbered(after: [Node], before: [Node], ids: [Int], number: PartNumber?) -> Bool {
  every piece: Piece {
    times_held(after, piece)
      == if not ids.has(piece.id) or (number is none and not piece.is_drawn()) {
        times_held(before, piece)
      } else if piece.number == number {
        times_held_with_any_number(before, piece)
      } else {
        0
      }
  }
}

spec fn times_held_with_any_number(nodes: [Node], like: Piece) -> Int {
  nodes.sum(node => match node {
    :piece(piece) => Int(piece.id == like.id and piece.unshown_count == like.unshown_count)
    :group(group) => times_held_with_any_number(group.members, like)
  })
}

pub fn set_number(edit nodes: List<Node>, ids: [Int], number: PartNumber?) {
  claim is_renumbered(nodes, old nodes, ids, number)

  for at, edit node in nodes {
    invariant is_renumbered(nodes[..at], (old nodes)[..at], ids, number)
    invariant nodes[at..] == (old nodes)[at..]

    match edit node {
      :piece(piece) => if ids.has(piece.id) and (number is not none or piece.is_drawn()) {
        piece = Piece { ..piece, number }
      }
      :group(group) => set_number(edit group.members, ids, number)
    }
  }
}

// The unshown piece with this id has just this count, and every other piece is as it was.
pub spec fn is_recounted(after: [Node], before: [Node], id: Int, count: Times) -> Bool {
  every piece: Piece {
    times_held(after, piece)
      == if piece.id != id or piece.is_drawn() {
        times_held(before, piece)
      } else if piece.unshown_count == count {
        times_held_with_any_count(before, piece)
      } else {
        0
      }
  }
}

spec fn times_held_with_any_count(nodes: [Node], like: Piece) -> Int {
  nodes.sum(node => match node {
    :piece(piece) =>
      Int(piece.id == like.id and piece.number == like.number and not piece.is_drawn())
    :group(group) => times_held_with_any_count(group.members, like)
  })
}

pub fn set_count(edit nodes: List<Node>, id: Int, count: Times) {
  claim is_recounted(nodes, old nodes, id, count)

  for at, edit node in nodes {
    invariant is_recounted(nodes[..at], (old nodes)[..at], id, count)
    invariant nodes[at..] == (old nodes)[at..]

    match edit node {
      :piece(piece) => if piece.id == id and not piece.is_drawn() {
        piece = Piece { ..piece, unshown_count: count }
      }
      :group(group) => set_count(edit group.members, id, count)
    }
  }
}

// The unshown piece with this id has gone, and no other has.
pub spec fn is_removed(after: [Node], before: [Node], id: Int) -> Bool {
  every piece: Piece {
    times_held(after, piece)
      == if piece.id == id and not piece.is_drawn() { 0 } else { times_held(before, piece) }
  }
}

pub fn remove_unshown(edit nodes: List<Node>, id: Int) {
  claim is_removed(nodes, old nodes, id)

  var node = nodes.pop() else return
  remove_unshown(edit nodes, id)
  match edit node {
    :piece(piece) => if piece.id == id and not piece.is_drawn() { return }
    :group(group) => remove_unshown(edit group.members, id)
  }

  nodes.push(node)
}

// The pieces take in part of this group, and something outside it too.
pub data Straddled { name: Text }

// Puts the pieces in a new group, where they stand. A group that's chosen whole goes in whole.
pub fn wrap(edit nodes: List<Node>, ids: [Int], wrapper: Group) fails Straddled {
  claim has_same_pieces(nodes, old nodes)

  first = nodes.find_where(node => has_any(node, ids)) else return
  members = nodes.filter(node => has_any(node, ids))
  for member in members {
    :group(group) = member else continue
    if group.piece_ids().all(id => ids.has(id)) { continue }
    if members.size > 1 { fail Straddled { name: group.name } }
    if edit nodes[first] is :group(around) { return wrap(edit around.members, ids, wrapper) }
  }

  spec before = nodes
  nodes.retain(node => not has_any(node, ids))
  prove every piece: Piece {
    times_held(nodes, piece) + times_held(members, piece) == times_held(before, piece)
  } by {
    filter_sum(before, node => has_any(node, ids), node => times_held_by(node, piece))
  }

  nodes.insert(first, :group(Group { ..wrapper, members }))
}

// Puts one piece or group in a new group of its own, inside all the groups that hold it.
pub fn wrap_item(edit nodes: List<Node>, item: Item, wrapper: Group) {
  claim has_same_pieces(nodes, old nodes)

  for edit node in nodes {
    if node.item() == item {
      node = :group(Group { ..wrapper, members: [copy node] })
    } else if edit node is :group(group) {
      wrap_item(edit group.members, item, wrapper)
    }
  }
}

fn has_any(node: Node, ids: [Int]) -> Bool {
  assembly.pieces([node]).any(piece => ids.has(piece.id))
}

pub fn relabel(edit nodes: List<Node>, id: Int, name: Str, kind: Kind) {
  claim has_same_pieces(nodes, old nodes)

  for edit node in nodes {
    if edit node is :group(group) {
      if group.id == id { (group.name, group.kind) = (name, kind) }
      relabel(edit group.members, id, name, kind)
    }
  }
}

// Puts a group's members in its place.
pub fn dissolve(edit nodes: List<Node>, id: Int) {
  claim has_same_pieces(nodes, old nodes)

  if nodes.find_where(node => node.item() == :group(id)) is some(at)
      and nodes[at] is :group(group) {
    return nodes.replace_range(at, at + 1, copy group.members)
  }

  for edit node in nodes {
    if edit node is :group(group) { dissolve(edit group.members, id) }
  }
}

// Moves an item into a group, or to the top if `into` is none. It goes last unless it's `before` a
// member. Nothing happens if the group is missing, or is within the item.
pub fn move(edit nodes: List<Node>, item: Item, into: Int?, before: Item?) {
  claim has_same_pieces(nodes, old nodes)

  var rest = copy nodes
  moved = take_out(edit rest, item) else return
  if put_in(edit rest, moved, into, before) { nodes = rest }
}

fn take_out(edit nodes: List<Node>, item: Item) -> Node? {
  claim every piece: Piece {
    times_held(nodes, piece) + (if result is some(taken) { times_held_by(taken, piece) } else { 0 })
      == times_held(old nodes, piece)
  }

  if nodes.find_where(node => node.item() == item) is some(at) { return nodes.remove(at) }
  for edit node in nodes {
    if edit node is :group(group) and take_out(edit group.members, item) is some(taken) {
      return taken
    }
  }

  none
}

// Returns false if there's no such group.
pub fn put_in(edit nodes: List<Node>, added: Node, into: Int?, before: Item?) -> Bool {
  claim every piece: Piece {
    times_held(nodes, piece)
      == times_held(old nodes, piece) + if result { times_held_by(added, piece) } else { 0 }
  }

  if into is none {
    nodes.insert(nodes.find_where(node => node.item() == before) else nodes.size, copy added)
    return true
  }

  for edit node in nodes {
    if edit node is :group(group) {
      within = if group.id == into { none } else { into }
      if put_in(edit group.members, added, within, before) { return true }
    }
  }

  false
}

// Returns what to move so that these pieces go into a group. A group that's chosen whole goes
// whole, so that a kit isn't broken up by accident, unless it holds the destination.
pub fn covering(nodes: [Node], ids: [Int], into: Int?) -> List<Item> {
  var items = List<Item>()
  for node in nodes {
    if is_taken_whole(node, ids) and not assembly.groups([node]).any(group => group.id == into) {
      items.push(node.item())
    } else if node is :group(group) {
      items.append(covering(group.members, ids, into))
    }
  }

  items
}

// Its drawn pieces are enough, if it has any.
fn is_taken_whole(node: Node, ids: [Int]) -> Bool {
  needed = if node.is_drawn() { assembly.drawn_pieces([node]) } else { assembly.pieces([node]) }
  needed.all(piece => ids.has(piece.id))
}

// Returns the chosen pieces, and those that aren't shown in each group that they take whole. A
// single piece takes nothing along.
pub fn taken_along(nodes: [Node], ids: [Int]) -> List<Int> {
  if assembly.pieces(nodes).count(piece => ids.has(piece.id)) < 2 { return ids.list() }
  items = covering(nodes, ids, none)
  taken = assembly.flattened(nodes).filter(node => items.has(node.item()))
  assembly.pieces(taken).map(piece => piece.id)
}

pub fn drop_empty_groups(edit nodes: List<Node>) {
  claim has_same_pieces(nodes, old nodes)

  for edit node in nodes {
    if edit node is :group(group) { drop_empty_groups(edit group.members) }
  }

  nodes.retain(node => not (node is :group(group) and group.members.is_empty()))
}
