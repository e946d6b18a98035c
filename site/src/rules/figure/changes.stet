// The changes that the author can make to a figure.
part of figure

// Pieces and groups are named by their ids.
pub type Change =
  | set_number(ids: List<Int>, number: PartNumber?)
  | add_unshown(number: PartNumber, count: Times, into: Int?)
  | set_count(id: Int, count: Times)
  | remove_unshown(id: Int)
  | add_group(ids: List<Int>, name: Text, kind: Kind)
  | repeat_piece(id: Int, name: Text, times: Times)
  | enclose_group(id: Int, name: Text, kind: Kind)
  | edit_group(id: Int, name: Text, kind: Kind)
  | ungroup(id: Int)
  | move(items: List<Item>, into: Int?, before: Item?)
  | set_rows(Rows)
  | renumber(first: List<PartNumber>)
  | set_callout(part: PartNumber, callout: TypedCallout)
  | release_callout(part: PartNumber)

// Fails with a Refusal. If the author chose the change on another figure than this, as when another
// tab has saved since, that one is `seen`.
pub fn Figure.apply(edit self, change: Change, seen: Figure? = none) {
  claim if fails { identical(self, old self) }
  claim if succeeds {
    match change {
      :set_number(ids, number) => regroup.is_renumbered(@nodes, old @nodes, ids, number)
      :add_unshown(number, count, _) => {
        id = (old self).unused_piece_id()
        regroup.is_added(@nodes, old @nodes, Piece { id, number, unshown_count: count })
      }
      :set_count(id, count) => regroup.is_recounted(@nodes, old @nodes, id, count)
      :remove_unshown(id) => regroup.is_removed(@nodes, old @nodes, id)
      else => regroup.has_same_pieces(@nodes, old @nodes)
    }
  }

  // Every quantity depends on the rows, so only one change touches them.
  claim @rows == if succeeds and change is :set_rows(count) { count } else { old @rows }

  // A part that's still there keeps its callout, until the author types another or asks for new
  // ones. One that she typed outlasts that too.
  claim every part: PartNumber {
    if (old self).callout(part) is some(callout) and has_part(@nodes, part) {
      match change {
        :set_callout(chosen, typed) if chosen == part and succeeds => @callout(part) == typed
        :renumber(_) if not (old self).is_typed(part) => true
        else => @callout(part) == callout
      }
    }
  }

  // It's marked as typed until she lets the page choose, or the part leaves the job.
  claim every part: PartNumber {
    @is_typed(part) == match change {
      :set_callout(chosen, _) if chosen == part and succeeds => true
      :release_callout(chosen) if chosen == part and succeeds => false
      else => (old self).is_typed(part) and has_part(@nodes, part)
    }
  }

  // Neither change touches a piece or a group, or is refused without need.
  claim match change {
    :set_callout(part, callout) => identical(@nodes, old @nodes)
      and succeeds == (has_part(@nodes, part) and is_free_for(old self, part, callout))
    :release_callout(part) => identical(@nodes, old @nodes) and succeeds == has_part(@nodes, part)
    else => true
  }

  // No kit is put inside one of its own number. A saved job may have one that's there already.
  claim every nesting: Nesting {
    if has_nesting(@nodes, nesting) { has_nesting(old @nodes, nesting) }
  }

  @refuse_if_stale(change, seen else self)
  var rows = @rows, nodes = @nodes, order = @callouts
  match change {
    :set_number(ids, number) => regroup.set_number(edit nodes, ids, number)
    :add_unshown(number, count, into) => {
      piece = Piece { id: @unused_piece_id(), number, unshown_count: count }
      if not regroup.put_in(edit nodes, :piece(piece), into, none) { panic("it has the group") }
    }
    :set_count(id, count) => regroup.set_count(edit nodes, id, count)
    :remove_unshown(id) => regroup.remove_unshown(edit nodes, id)
    :add_group(ids, name, kind) =>
      wrap(edit nodes, regroup.taken_along(@nodes, ids), @new_group(name, kind))

    // A repeat multiplies just what was selected. Going by its pieces would also take in a kit that
    // holds nothing else, and make more kits where she asked for more in each kit.
    :repeat_piece(id, name, times) =>
      regroup.wrap_item(edit nodes, :piece(id), @new_group(name, :repeated(times)))
    :enclose_group(id, name, kind) if kind is :repeated(_) =>
      regroup.wrap_item(edit nodes, :group(id), @new_group(name, kind))
    :enclose_group(id, name, kind) => wrap(edit nodes, @piece_ids_in(id), @new_group(name, kind))
    :edit_group(id, name, kind) => regroup.relabel(edit nodes, id, name, kind)
    :ungroup(id) => regroup.dissolve(edit nodes, id)
    :move(items, into, before) => for item in items { regroup.move(edit nodes, item, into, before) }
    :set_rows(count) => rows = count
    :renumber(first) => order = @callouts.only_typed().following(@in_new_order(first))
    :set_callout(part, callout) => return @set_callout(part, callout)
    :release_callout(part) => return @callouts.release(part)
  }

  regroup.drop_empty_groups(edit nodes)
  if flaw(nodes) is some(found) { fail Refusal.flawed(found) }
  known = nestings(@nodes)
  if nestings(nodes).first_where(it => not known.has(it)) is some(added) {
    fail Refusal.kit_in_itself(added.number)
  }

  self = Figure { rows, callouts: order.following(assembly.parts(nodes)), nodes }
}

spec fn is_free_for(figure: Figure, part: PartNumber, callout: Int) -> Bool {
  every other: PartNumber { other == part or figure.callout(other) != callout }
}

fn Figure.new_group(self, name: Str, kind: Kind) -> Group {
  Group { id: @unused_group_id(), name, kind, members: [] }
}

fn wrap(edit nodes: List<Node>, ids: [Int], wrapper: Group) {
  regroup.wrap(edit nodes, ids, wrapper) catch straddled { fail Refusal.straddles(straddled.name) }
}

// A callout that's taken is refused, since a swap would change one that the author didn't touch.
fn Figure.set_callout(edit self, part: PartNumber, callout: TypedCallout) {
  proved require has_part(@nodes, part)

  parts = assembly.parts(@nodes)
  if parts.first_where(it => it != part and @callouts.number_of(it) == callout) is some(holder) {
    fail Refusal.callout_taken(callout, holder)
  }

  @callouts.set(part, callout)
}

// The parts that have no balloon go last, in order of their numbers.
fn Figure.in_new_order(self, first: [PartNumber]) -> List<PartNumber> {
  shown = assembly.shown_parts(@nodes)
  first.filter(part => shown.has(part)) + shown + assembly.parts(@nodes).sorted()
}
