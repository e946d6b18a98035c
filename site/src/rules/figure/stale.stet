// Whether another tab has overtaken a change since the author chose it.
part of figure

// The change was chosen on `seen`, and another tab may have been at work since.
pub fn Figure.refuse_if_stale(self, change: Change, seen: Figure) {
  if change.group_id() is some(id) and @group(id) != seen.group(id) { fail Refusal.group_changed }

  // It may have removed one of the unshown pieces, and given the id to a new one.
  (ids, here) = (change.piece_ids(), assembly.unshown_pieces(@nodes))
  for piece in assembly.unshown_pieces(seen.nodes) {
    if ids.has(piece.id) and not here.any(it => it.id == piece.id and it.number == piece.number) {
      fail Refusal.changed_elsewhere(piece.number else "")
    }
  }

  // The same pieces may now be only part of a kit, or the whole of one.
  (meant, found) = (seen.groups_taken_by(change), @groups_taken_by(change))
  if (meant + found).first_where(it => meant.has(it) != found.has(it)) is some(group) {
    fail Refusal.changed_elsewhere(group.name)
  }
}

// The pieces that a change is about.
fn Change.piece_ids(self) -> List<Int> {
  match self {
    :set_number(ids, _) | :add_group(ids, _, _) => ids
    :set_count(id, _) | :remove_unshown(id) | :repeat_piece(id, _, _) => [id]
    :enclose_group(selected, _, _) => selected.piece_ids()
    :move(items, _, _) => items.filter_map(item => if item is :piece(id) { some(id) } else { none })
    :add_unshown(_, _, _) | :edit_group(_, _, _) | :ungroup(_) | :set_rows(_) | :renumber(_) => []
    :set_callout(_, _) | :release_callout(_) => []
  }
}

// The selected group that a form is about.
fn Change.group_id(self) -> Int? {
  match self {
    :enclose_group(selected, _, _) => selected.id
    :edit_group(id, _, _) => id
    else => none
  }
}

// The groups that a new group goes around because it takes all of their pieces. Repeating one piece
// or a selected group takes nothing else.
fn Figure.groups_taken_by(self, change: Change) -> List<Group> {
  ids = match change {
    :add_group(chosen, _, _) => regroup.taken_along(@nodes, chosen)
    :enclose_group(selected, _, kind) if kind is not :repeated(_) => selected.piece_ids()
    else => return []
  }

  assembly.groups(@nodes).filter(group => group.piece_ids().all(id => ids.has(id)))
}

// What the group holds may have changed, but one with none of the same pieces is another group.
fn Figure.has_group_like(self, chosen: Group) -> Bool {
  @group(chosen.id) is some(group)
    and group.name == chosen.name
    and group.kind == chosen.kind
    and group.piece_ids().any(id => chosen.piece_ids().has(id))
}
