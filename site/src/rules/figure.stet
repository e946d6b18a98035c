// The author's work on a drawing, and the changes that she can make to it.
import ./assembly { Group, Item, Kind, Node, PartNumber, Piece, Rows, Times, has_part }
import ./callouts { Callouts, TypedCallout }
import ./regroup

// Any group may be a kit, and the sheet has only so many seats for balloons.
pub const max_groups = 40
pub const max_unshown = 100

pub type Figure {
  pub readonly rows: Rows,
  pub readonly nodes: List<Node>,
  pub readonly callouts: Callouts,
}
  claim flaw(@nodes) is none
  claim every part in assembly.parts(@nodes) { @callouts.places.has(part) }
  claim every part in @callouts.typed { has_part(@nodes, part) }

// What's saved may have been changed by hand, so it's only a Figure once it has been checked.
pub data Unchecked { rows: Rows, nodes: List<Node>, callouts: Callouts }

pub Figure is StandIn {
  fn stand_in(self) -> Unchecked {
    Unchecked { rows: @rows, nodes: @nodes, callouts: @callouts }
  }

  fn from_stand_in(take saved: Unchecked) -> Figure? {
    parts = assembly.parts(saved.nodes)
    has_callouts = parts.all(part => saved.callouts.places.has(part))
      and saved.callouts.typed.all(part => parts.has(part))
    if flaw(saved.nodes) is not none or not has_callouts { return none }
    Figure { rows: saved.rows, nodes: saved.nodes, callouts: saved.callouts }
  }
}

// A change that holds a Group has it as it was chosen, since another tab may have given its id to a
// new one.
pub type Change =
  | set_number(ids: List<Int>, number: PartNumber?)
  | add_unshown(number: PartNumber, count: Times, into: Group?)
  | set_count(id: Int, count: Times)
  | remove_unshown(id: Int)
  | add_group(ids: List<Int>, name: Text, kind: Kind)
  | repeat_piece(id: Int, name: Text, times: Times)
  | enclose_group(selected: Group, name: Text, kind: Kind)
  | edit_group(id: Int, name: Text, kind: Kind)
  | ungroup(id: Int)
  | move(items: List<Item>, into: Int?, before: Item?)
  | set_rows(Rows)
  | renumber(first: List<PartNumber>)
  | set_callout(part: PartNumber, callout: TypedCallout)
  | release_callout(part: PartNumber)

// The pieces that a change is about.
fn Change.piece_ids(self) -> List<Int> {
  match self {
    :set_number(ids, _) | :add_group(ids, _, _) => ids
    :set_count(id, _) | :remove_unshown(id) | :repeat_piece(id, _, _) => [id]
    :enclose_group(selected, _, _) => selected.piece_ids()
    :move(items, _, _) => items.filter_map(item => if item is :piece(id) { some(id) } else { none })
    :add_unshown(_, _, _) | :edit_group(_, _, _) | :ungroup(_) | :set_rows(_) | :renumber(_) => []
    :set_callout(_, _) | :release_callout(_) => []
  }
}

// The selected group that a form is about.
fn Change.group_id(self) -> Int? {
  match self {
    :enclose_group(selected, _, _) => selected.id
    :edit_group(id, _, _) => id
    else => none
  }
}

pub type Refusal =
  | straddles(group: Text)
  | rows_in_rows(outer: Text, inner: Text)
  | kit_and_piece(PartNumber)
  | kit_in_itself(PartNumber)
  | too_many_groups
  | too_many_unshown
  | callout_taken(callout: Int, holder: PartNumber)
  | changed_elsewhere(name: Text)
  | group_changed

pub fn Refusal.message(self) -> Text {
  match self {
    :straddles(group) => "That takes only part of “{group}”. Select all of it, or stay inside it."
    :rows_in_rows(outer, inner) =>
      "“{inner}” would be inside “{outer}”, so the rows would be counted twice."
    :kit_and_piece(number) => "{number} can't be the number of both a kit and a single piece."
    :kit_in_itself(number) => "{number} can't go inside a kit of its own number. "
      + "“Move to” adds pieces to a kit that's there."
    :too_many_groups => "A drawing can have at most {max_groups} groups."
    :too_many_unshown => "A job can have at most {max_unshown} pieces that aren't shown."
    :callout_taken(callout, holder) =>
      "{holder} already has callout {callout}. Give that part another one first."
    :changed_elsewhere(name) => "Another tab has changed or removed “{name}”, so choose again."
    :group_changed => "Another tab has changed this group. Cancel, and select it again."
  }
}

pub fn Figure.new(rows: Rows, nodes: List<Node>) -> Figure {
  if flaw(nodes) is some(refusal) { fail refusal }
  Figure { rows, nodes, callouts: Callouts {}.following(assembly.parts(nodes)) }
}

pub fn Figure.group(self, id: Int) -> Group? {
  assembly.groups(@nodes).first_where(group => group.id == id)
}

pub fn Figure.callout(self, part: PartNumber) -> Int? {
  // Only a part that's in the job has a callout, even if the job's file was changed by hand.
  claim (result is not none) == has_part(@nodes, part)

  if assembly.parts(@nodes).has(part) { @callouts.number_of(part) } else { none }
}

pub fn Figure.is_typed(self, part: PartNumber) -> Bool { @callouts.typed.has(part) }

pub fn Figure.apply(edit self, change: Change) {
  claim if fails { identical(self, old self) }
  claim if succeeds {
    match change {
      :set_number(ids, number) => regroup.is_renumbered(@nodes, old @nodes, ids, number)
      :add_unshown(number, count, _) => {
        id = (old self).unused_piece_id()
        regroup.is_added(@nodes, old @nodes, Piece { id, number, unshown_count: count })
      }
      :set_count(id, count) => regroup.is_recounted(@nodes, old @nodes, id, count)
      :remove_unshown(id) => regroup.is_removed(@nodes, old @nodes, id)
      else => regroup.has_same_pieces(@nodes, old @nodes)
    }
  }

  // Every quantity depends on the rows, so only one change touches them.
  claim @rows == if succeeds and change is :set_rows(count) { count } else { old @rows }

  // A part that's still there keeps its callout, until the author types another or asks for new
  // ones. One that she typed outlasts that too.
  claim every part: PartNumber {
    if (old self).callout(part) is some(callout) and has_part(@nodes, part) {
      match change {
        :set_callout(chosen, typed) if chosen == part and succeeds => @callout(part) == typed
        :renumber(_) if not (old self).is_typed(part) => true
        else => @callout(part) == callout
      }
    }
  }

  // It's marked as typed until she lets the page choose, or the part leaves the job.
  claim every part: PartNumber {
    @is_typed(part) == match change {
      :set_callout(chosen, _) if chosen == part and succeeds => true
      :release_callout(chosen) if chosen == part and succeeds => false
      else => (old self).is_typed(part) and has_part(@nodes, part)
    }
  }

  // Neither change touches a piece or a group, or is refused without need.
  claim match change {
    :set_callout(part, callout) => identical(@nodes, old @nodes)
      and succeeds == (has_part(@nodes, part) and is_free_for(old self, part, callout))
    :release_callout(part) => identical(@nodes, old @nodes) and succeeds == has_part(@nodes, part)
    else => true
  }

  // No kit is put inside one of its own number. A saved job may have one that's there already.
  claim every nesting: Nesting {
    if has_nesting(@nodes, nesting) { has_nesting(old @nodes, nesting) }
  }

  var rows = @rows, nodes = @nodes, order = @callouts
  match change {
    :set_number(ids, number) => regroup.set_number(edit nodes, ids, number)
    :add_unshown(number, count, into) => {
      if into is some(chosen) and not @has_group_like(chosen) {
        fail Refusal.changed_elsewhere(chosen.name)
      }

      piece = Piece { id: @unused_piece_id(), number, unshown_count: count }
      if not regroup.put_in(edit nodes, :piece(piece), into?.id, none) { panic("it has the group") }
    }
    :set_count(id, count) => regroup.set_count(edit nodes, id, count)
    :remove_unshown(id) => regroup.remove_unshown(edit nodes, id)
    :add_group(ids, name, kind) => {
      wrapper = Group { id: @unused_group_id(), name, kind, members: [] }
      taken = regroup.taken_along(nodes, ids)
      regroup.wrap(edit nodes, taken, wrapper) catch e { fail Refusal.straddles(e.name) }
    }
    :repeat_piece(id, name, times) => {
      wrapper = Group { id: @unused_group_id(), name, kind: :repeated(times), members: [] }
      regroup.wrap_piece(edit nodes, id, wrapper)
    }
    :enclose_group(selected, name, kind) => {
      wrapper = Group { id: @unused_group_id(), name, kind, members: [] }
      spared = if kind is :repeated(_) { @groups_outside(selected) } else { [] }
      regroup.wrap(edit nodes, selected.piece_ids(), wrapper, spared: spared) catch e {
        fail Refusal.straddles(e.name)
      }
    }
    :edit_group(id, name, kind) => regroup.relabel(edit nodes, id, name, kind)
    :ungroup(id) => regroup.dissolve(edit nodes, id)
    :move(items, into, before) => for item in items { regroup.move(edit nodes, item, into, before) }
    :set_rows(count) => rows = count
    :renumber(first) => order = @callouts.only_typed().following(@in_new_order(first))
    :set_callout(part, callout) => return @set_callout(part, callout)
    :release_callout(part) => return @release_callout(part)
  }

  regroup.drop_empty_groups(edit nodes)
  if flaw(nodes) is some(refusal) { fail refusal }
  known = nestings(@nodes)
  if nestings(nodes).first_where(it => not known.has(it)) is some(added) {
    fail Refusal.kit_in_itself(added.number)
  }

  self = Figure { rows, callouts: order.following(assembly.parts(nodes)), nodes }
}

spec fn is_free_for(figure: Figure, part: PartNumber, callout: Int) -> Bool {
  every other: PartNumber { other == part or figure.callout(other) != callout }
}

// A callout that's taken is refused, since a swap would change one that the author didn't touch.
fn Figure.set_callout(edit self, part: PartNumber, callout: TypedCallout) {
  parts = assembly.parts(@nodes)
  if not parts.has(part) { fail Refusal.changed_elsewhere(part) }
  if parts.first_where(it => it != part and @callouts.number_of(it) == callout) is some(holder) {
    fail Refusal.callout_taken(callout, holder)
  }

  @callouts.set(part, callout)
}

fn Figure.release_callout(edit self, part: PartNumber) {
  if @callout(part) is none { fail Refusal.changed_elsewhere(part) }
  @callouts.release(part)
}

// The change was chosen on `seen`, and another tab may have been at work since.
pub fn Figure.refuse_if_stale(self, change: Change, seen: Figure) {
  if change.group_id() is some(id) and @group(id) != seen.group(id) { fail Refusal.group_changed }

  // It may have removed one of the unshown pieces, and given the id to a new one.
  (ids, here) = (change.piece_ids(), assembly.unshown_pieces(@nodes))
  for piece in assembly.unshown_pieces(seen.nodes) {
    if ids.has(piece.id) and not here.any(it => it.id == piece.id and it.number == piece.number) {
      fail Refusal.changed_elsewhere(piece.number else "")
    }
  }

  // The same pieces may now be only part of a kit, or the whole of one.
  (meant, found) = (seen.groups_taken_by(change), @groups_taken_by(change))
  if (meant + found).first_where(it => meant.has(it) != found.has(it)) is some(group) {
    fail Refusal.changed_elsewhere(group.name)
  }
}

// The groups that a new group goes around because it takes all of their pieces. Repeating one piece
// or a selected group takes nothing else.
fn Figure.groups_taken_by(self, change: Change) -> List<Group> {
  ids = match change {
    :add_group(chosen, _, _) => regroup.taken_along(@nodes, chosen)
    :enclose_group(selected, _, kind) if kind is not :repeated(_) => selected.piece_ids()
    else => return []
  }

  assembly.groups(@nodes).filter(group => group.piece_ids().all(id => ids.has(id)))
}

// The parts that have no balloon go last, in order of their numbers.
fn Figure.in_new_order(self, first: [PartNumber]) -> List<PartNumber> {
  shown = assembly.shown_parts(@nodes)
  first.filter(part => shown.has(part)) + shown + assembly.parts(@nodes).sorted()
}

// What the group holds may have changed, but one with none of the same pieces is another group.
fn Figure.has_group_like(self, chosen: Group) -> Bool {
  @group(chosen.id) is some(group)
    and group.name == chosen.name
    and group.kind == chosen.kind
    and group.piece_ids().any(id => chosen.piece_ids().has(id))
}

// The ids of all groups but this one and those within it.
fn Figure.groups_outside(self, group: Group) -> List<Int> {
  within = assembly.groups([:group(group)]).map(it => it.id)
  assembly.groups(@nodes).map(it => it.id).filter(id => not within.has(id))
}

// The id that the next new group will get.
pub fn Figure.unused_group_id(self) -> Int {
  var id = 1
  while @group(id) is not none { id += 1 }
  id
}

// The id that the next unshown piece will get.
pub fn Figure.unused_piece_id(self) -> Int {
  used = Set.of(assembly.pieces(@nodes).map(piece => piece.id))
  var id = 0
  while used.has(id) { id += 1 }
  id
}

fn flaw(nodes: [Node]) -> Refusal? {
  groups = assembly.groups(nodes)
  if groups.size > max_groups { return :too_many_groups }
  pieces = assembly.pieces(nodes)
  if pieces.count(piece => not piece.is_drawn()) > max_unshown { return :too_many_unshown }
  for group in groups {
    match group.kind {
      :kit(number) => if pieces.any(piece => piece.number == number) {
        return :kit_and_piece(number)
      }
      :every_row => for inner in assembly.groups(group.members) {
        if inner.kind == :every_row { return :rows_in_rows(group.name, inner.name) }
      }
      :repeated(_) => {}
    }
  }

  none
}

// The ids of two kits with this number, one of which is within the other at some depth. That isn't
// a flaw, or a job that was saved with such a kit couldn't be opened and corrected.
data Nesting { number: PartNumber, outer: Int, inner: Int }

spec fn has_nesting(nodes: [Node], nesting: Nesting) -> Bool {
  any node in assembly.all_nodes(nodes) { node is :group(outer) and is_outer_of(outer, nesting) }
}

spec fn is_outer_of(outer: Group, nesting: Nesting) -> Bool {
  outer.id == nesting.outer
    and outer.kind == :kit(nesting.number)
    and any node in assembly.all_nodes(outer.members) {
      node is :group(inner) and inner.id == nesting.inner and inner.kind == outer.kind
    }
}

fn nestings(nodes: [Node]) -> List<Nesting> {
  claim every nesting: Nesting { result.has(nesting) == has_nesting(nodes, nesting) }

  assembly.groups(nodes).flat_map(nestings_within)
}

fn nestings_within(outer: Group) -> List<Nesting> {
  claim every nesting: Nesting { result.has(nesting) == is_outer_of(outer, nesting) }

  :kit(number) = outer.kind else return []
  assembly.groups(outer.members)
    .filter(inner => inner.kind == outer.kind)
    .map(inner => Nesting { number, outer: outer.id, inner: inner.id })
}
