// Whether another tab has overtaken a change. A change names pieces and groups by their ids, and
// since the author chose them, that tab may have changed them, or given their ids to new ones.
part of figure

// `seen` is the figure that she chose them on, and this one is the newest.
fn Figure.refuse_if_stale(self, change: Change, seen: Figure) {
  match change {
    :set_number(ids, _) => @check_pieces(ids, seen)
    :set_count(id, _) | :remove_unshown(id) | :repeat_piece(id, _, _) => @check_pieces([id], seen)
    :move(items, _, _) => @check_pieces(items.filter_map(piece_id), seen)
    :add_unshown(_, _, into) => if into is some(id) { @check_destination(id, seen) }
    :add_group(ids, _, _) => {
      @check_pieces(ids, seen)
      meant = seen.groups_made_of(regroup.taken_along(seen.nodes, ids))
      check_same_groups(meant, @groups_made_of(regroup.taken_along(@nodes, ids)))
    }
    :edit_group(id, _, _) | :enclose_group(id, _, :repeated(_)) => @check_form_group(id, seen)
    :enclose_group(id, _, _) => {
      @check_form_group(id, seen)
      ids = @piece_ids_in(id)
      check_same_groups(seen.groups_made_of(ids), @groups_made_of(ids))
    }
    :set_callout(part, _) | :release_callout(part) => @check_part(part)

    // Ungrouping, like moving a group, acts on whichever group has that id now.
    :ungroup(_) | :set_rows(_) | :renumber(_) => {}
  }
}

fn piece_id(item: Item) -> Int? {
  if item is :piece(id) { id } else { none }
}

// A drawn piece never loses its id. An unshown one is known by its id and its number together.
fn Figure.check_pieces(self, ids: [Int], seen: Figure) {
  here = assembly.unshown_pieces(@nodes)
  for piece in assembly.unshown_pieces(seen.nodes) {
    if ids.has(piece.id) and not here.any(it => it.id == piece.id and it.number == piece.number) {
      fail Refusal.stale_choice(piece.number else "")
    }
  }
}

fn Figure.check_part(self, part: PartNumber) {
  if @callout(part) is none { fail Refusal.stale_choice(part) }
}

// A form is about the whole of its group, down to each piece's number.
fn Figure.check_form_group(self, id: Int, seen: Figure) {
  if @group(id) != seen.group(id) { fail Refusal.stale_group_form }
}

// A group that only receives a piece may hold other things by now, but one with none of the same
// pieces is another group.
fn Figure.check_destination(self, id: Int, seen: Figure) {
  chosen = seen.group(id) else panic("it was chosen from that figure's groups")
  is_same = @group(id) is some(group)
    and group.name == chosen.name
    and group.kind == chosen.kind
    and group.piece_ids().any(piece => chosen.piece_ids().has(piece))
  if not is_same { fail Refusal.stale_choice(chosen.name) }
}

// A new group goes around each group whose pieces it takes. The same pieces may now be only part of
// a kit, or the whole of one.
fn check_same_groups(meant: List<Group>, found: List<Group>) {
  if (meant + found).first_where(it => meant.has(it) != found.has(it)) is some(group) {
    fail Refusal.stale_choice(group.name)
  }
}

fn Figure.groups_made_of(self, ids: [Int]) -> List<Group> {
  assembly.groups(@nodes).filter(group => group.piece_ids().all(id => ids.has(id)))
}
