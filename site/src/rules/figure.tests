import ./builders { every_row, kit, part, piece, repeated, unshown }

fn small() -> Figure {
  bag = kit("K", [piece("C", id: 2), piece("C", id: 3)], id: 2)
  Figure(6, [piece("A", id: 0), every_row([piece("", id: 1), bag], id: 1), piece("", id: 4)])
}

test "the rows can't be counted twice, however the groups come to be nested" {
  var figure = small()
  figure.apply(:add_group([4], "Other", :every_row))
  change = each(
    Change.add_group([1], "Inner", :every_row),
    Change.add_group([1, 2, 3], "Outer", :every_row),
    Change.edit_group(2, "Kit", :every_row),
    Change.move([:group(3)], 2, none),
  )
  expect figure.apply(change) fails Refusal.rows_in_rows(_, _)
}

test "a kit and a piece can't share a number" {
  var figure = small()
  expect figure.apply(:set_number([2], part("K"))) fails Refusal.kit_and_piece(_)
  expect figure.apply(:add_group([4], "Bag", :kit(part("A")))) fails Refusal.kit_and_piece(_)
}

test "the group after the last that fits is refused" {
  var figure = small()
  for _ in 0..38 { figure.apply(:add_group([0], "Set", :repeated(2))) }
  expect figure.apply(:add_group([0], "Set", :repeated(2))) fails Refusal.too_many_groups
}

test "an unshown piece is refused a kit's number, a 101st place, or a group that has changed" {
  var figure = small()
  bag = figure.group(2)
  expect figure.apply(:add_unshown(part("K"), 1, none)) fails Refusal.kit_and_piece(_)
  figure.apply(:add_unshown(part("U"), 999, bag))
  expect figure.apply(:add_group([4], "Bag", :kit(part("U")))) fails Refusal.kit_and_piece(_)
  figure.apply(each(Change.ungroup(2), :edit_group(2, "Kit", :repeated(2))))
  expect figure.apply(:add_unshown(part("U"), 1, bag)) fails Refusal.changed_elsewhere("Kit")
  for _ in 1..100 { figure.apply(:add_unshown(part("U"), 999, none)) }
  expect figure.apply(:add_unshown(part("U"), 1, none)) fails Refusal.too_many_unshown
}

test "ungrouping a kit frees its callout, and renumbering closes the gap" {
  var figure = small()
  figure.apply(:ungroup(2))
  expect figure.callout(part("K")) is none and figure.callout(part("C")) == 3
  figure.apply(:renumber([part("C")]))
  expect figure.callout(part("C")) == 1 and figure.callout(part("A")) == 2
}

test "a callout that another part has is refused, whether or not it was typed" {
  var figure = small()
  if each(false, true) { figure.apply(:set_callout(part("K"), 2)) }
  expect figure.apply(:set_callout(part("A"), 2)) fails Refusal.callout_taken(2, "K")
  figure.apply(:set_callout(part("K"), 999))
  figure.apply(:set_callout(part("A"), 2))
  expect ["A", "K", "C"].map(it => figure.callout(part(it))) == [2, 999, 3]
}

test "renumbering goes around a typed callout, which is forgotten with its kit" {
  var figure = small()
  figure.apply(:set_callout(part("K"), 2))
  figure.apply(:renumber([part("K"), part("C")]))
  expect ["C", "K", "A"].map(it => figure.callout(part(it))) == [1, 2, 3]
  figure.apply(:ungroup(2))
  expect figure.apply(:set_callout(part("K"), 9)) fails Refusal.changed_elsewhere("K")
  figure.apply(:add_group([2, 3], "Kit", :kit(part("K"))))
  expect not figure.is_typed(part("K"))
}

test "repeating a group that has since gone is refused" {
  seen = Figure(6, [kit("K", [repeated(2, [piece("A")], id: 2)], id: 1)])
  selected = seen.group(2) else panic("no such group")
  var figure = copy seen
  figure.apply(:ungroup(2))
  expect figure.refuse_if_stale(
    :enclose_group(selected, "Set", :repeated(3)),
    seen,
  ) fails Refusal.group_changed
}

type Few = Int where 0 <= it <= 5

type Step =
  | number(List<Few>, Few)
  | erase(List<Few>)
  | add(Few, Times, Few)
  | recount(Few, Times)
  | remove(Few)
  | wrap(List<Few>, Few)
  | repeat_piece(Few)
  | enclose(Few, Few)
  | alter(Few, Few)
  | ungroup(Few)
  | move_piece(Few, Few?)
  | move_group(Few, Few?)
  | rows(Rows)
  | renumber(Few)
  | set_callout(Few, Few)
  | release_callout(Few)

fn kind_of(choice: Few) -> Kind {
  match choice {
    0 => :every_row
    1 | 2 => :repeated(choice)
    else => :kit(part("P{choice + 2}"))
  }
}

fn change_of(step: Step, figure: Figure) -> Change {
  match step {
    :number(ids, choice) => :set_number(ids.map(id => Int(id)), part("P{choice}"))
    :erase(ids) => :set_number(ids.map(id => Int(id)), none)
    :add(choice, count, into) => :add_unshown(part("P{choice}"), count, figure.group(into))
    :recount(id, count) => :set_count(id, count)
    :remove(id) => :remove_unshown(id)
    :wrap(ids, choice) => :add_group(ids.map(id => Int(id)), "New", kind_of(choice))
    :repeat_piece(id) => :repeat_piece(id, "New", 3)
    :enclose(at, choice) => {
      groups = assembly.groups(figure.nodes)
      if groups.is_empty() { return :add_group([0], "New", kind_of(choice)) }
      :enclose_group(groups[at % groups.size], "New", kind_of(choice))
    }
    :alter(id, choice) => :edit_group(id, "Altered", kind_of(choice))
    :ungroup(id) => :ungroup(id)
    :move_piece(id, into) => :move([:piece(id)], into.map(it => Int(it)), :piece(2))
    :move_group(id, into) => :move([:group(id)], into.map(it => Int(it)), none)
    :rows(count) => :set_rows(count)
    :renumber(choice) => :renumber([part("P{choice}")])
    :set_callout(choice, callout) =>
      :set_callout(some_part(figure, choice), if callout == 0 { 999 } else { callout })
    :release_callout(choice) => :release_callout(some_part(figure, choice))
  }
}

// It's usually one of the figure's.
fn some_part(figure: Figure, choice: Few) -> PartNumber {
  parts = assembly.parts(figure.nodes) + [part("P0")]
  parts[choice % parts.size]
}

test "no run of changes loses or doubles a piece, or leaves a group empty" (steps: List<Step>) {
  var figure = small()
  for step in steps {
    figure.apply(change_of(step, figure)) catch _ { continue }
    groups = assembly.groups(figure.nodes)
    ids = assembly.pieces(figure.nodes).map(it => it.id)
    expect assembly.drawn_pieces(figure.nodes).map(it => it.id).sorted() == [0, 1, 2, 3, 4]
    expect Set.of(ids).size == ids.size
    expect Set.of(groups.map(group => group.id)).size == groups.size
    expect groups.all(group => not group.members.is_empty())
  }
}

// A figure without the tree: the ids of the groups around each piece, outermost first. Only a
// piece that isn't shown has a count.
data Model {
  paths: Map<Int, List<Int>>,
  numbers: Map<Int, PartNumber?>,
  counts: Map<Int, Times>,
  labels: Map<Int, (Text, Kind)>,
}

fn model_of(figure: Figure) -> Model {
  pieces = assembly.pieces(figure.nodes).sorted_by(it => it.id)
  Model {
    paths: Map.of(
      pieces,
      it => (it.id, (assembly.path_to(figure.nodes, :piece(it.id)) else []).map(group => group.id)),
    ),
    numbers: Map.of(pieces, it => (it.id, it.number)),
    counts: Map.of(pieces.filter_map(it => some((it.id, try it.unshown_count))), it => it),
    labels: Map.of(assembly.groups(figure.nodes), group => (group.id, (group.name, group.kind))),
  }
}

// The groups down to this one, and itself.
fn Model.path_into(self, group: Int?) -> List<Int>? {
  id = group else return []
  path = try @paths.values().first_where(it => it.has(id))
  path[..(try path.find(id)) + 1].list()
}

// All of a group's drawn pieces are enough. With none drawn, its pieces have to be selected.
fn Model.is_taken(self, group: Int, ids: [Int]) -> Bool {
  held = @paths.keys().filter(id => @paths[id].has(group))
  drawn = held.filter(id => not @counts.has(id))
  if drawn.is_empty() { held.all(id => ids.has(id)) } else { drawn.all(id => ids.has(id)) }
}

// Returns false if the pieces have only part of a group and something outside it.
fn Model.wrap(edit self, ids: [Int], added: Int) -> Bool {
  chosen = @paths.keys().filter(id => ids.has(id))
  partly_chosen = @paths.keys().filter(id => not ids.has(id)).flat_map(id => @paths[id])
  outside = chosen.map(id => @paths[id].filter(group => partly_chosen.has(group)))
  if outside.any(path => path != outside[0]) { return false }
  for id in chosen { @paths[id].insert(outside[0].size, added) }
  true
}

fn Model.move(edit self, item: Item, into: Int?) {
  destination = @path_into(into) else return
  for id, edit path in @paths {
    match item {
      :piece(moved) => if id == moved { path = destination }
      :group(moved) => if path.find(moved) is some(at) and not destination.has(moved) {
        path = destination + path[at..].list()
      }
    }
  }
}

// Each two kits of one number that are around the same piece, the outer first.
fn Model.kits_in_their_own_number(self) -> List<(Int, Int)> {
  var pairs = List<(Int, Int)>()
  for _, path in @paths {
    for depth, inner in path {
      kind = @labels[inner].1
      for outer in path[..depth] {
        if kind is :kit(_) and @labels[outer].1 == kind { pairs.push((outer, inner)) }
      }
    }
  }

  pairs
}

// An earlier page could save this, which has one P5 within another, and a third beside them.
fn tangled() -> Figure {
  inner = repeated(2, [kit("P5", [piece("C", id: 2)], id: 3), piece("C", id: 3)], id: 2)
  Figure(6, [
    piece("A", id: 0),
    kit("P5", [piece("", id: 1), inner], id: 1),
    kit("P5", [piece("", id: 4)], id: 4),
  ])
}

// Kit P6 has nothing drawn, and the kit around it has two drawn pieces, one of them in a repeat.
fn partly_shown() -> Figure {
  hidden = kit("P6", [unshown(2, "A", id: 1), unshown(3, "U", id: 2)], id: 3)
  inner = repeated(2, [piece("C", id: 3), unshown(4, "U", id: 4)], id: 2)
  Figure(6, [piece("A", id: 0), kit("P5", [hidden, inner, piece("", id: 5)], id: 1)])
}

// Returns none if the change has to be refused.
fn modeled(take model: Model, change: Change, added: Int, new_piece: Int) -> Model? {
  excused = model.kits_in_their_own_number()
  match change {
    :set_number(ids, number) => for id in ids {
      if model.paths.has(id) and (number is not none or not model.counts.has(id)) {
        model.numbers[id] = number
      }
    }
    :add_unshown(number, count, into) => {
      model.paths[new_piece] = try model.path_into(into?.id)
      model.numbers[new_piece] = some(number)
      model.counts[new_piece] = count
    }
    :set_count(id, count) => if model.counts.has(id) { model.counts[id] = count }
    :remove_unshown(id) => if model.counts.swap_remove(id) is not none {
      model.paths.retain((other, _) => other != id)
      model.numbers.retain((other, _) => other != id)
    }
    :add_group(ids, name, kind) => {
      all = model.paths.keys()
      is_several = all.count(id => ids.has(id)) > 1
      along = all.filter(id => is_several and model.paths[id].any(it => model.is_taken(it, ids)))
      if not model.wrap(ids + along, added) { return none }
      model.labels[added] = (name, kind)
    }
    :repeat_piece(id, name, times) => if model.paths.has(id) {
      model.paths[id].push(added)
      model.labels[added] = (name, :repeated(times))
    }
    :enclose_group(selected, name, kind) => {
      if kind is :repeated(_) {
        for _, edit path in model.paths {
          if path.find(selected.id) is some(at) { path.insert(at, added) }
        }
      } else if not model.wrap(selected.piece_ids(), added) {
        return none
      }

      model.labels[added] = (name, kind)
    }
    :edit_group(id, name, kind) => model.labels[id] = (name, kind)
    :ungroup(id) => for _, edit path in model.paths { path.retain(group => group != id) }
    :move(items, into, _) => for item in items { model.move(item, into) }
    :set_rows(_) | :renumber(_) | :set_callout(_, _) | :release_callout(_) => {}
  }

  used = model.paths.values().flatten()
  model.labels.retain((id, _) => used.has(id))
  counts_rows_twice =
    model.paths.any((_, path) => path.count(id => model.labels[id].1 == :every_row) > 1)
  shares_a_number =
    model.labels.any((_, label) => label.1 is :kit(number) and model.numbers.values().has(number))
  nests_a_kit = model.kits_in_their_own_number().any(pair => not excused.has(pair))
  if counts_rows_twice
      or shares_a_number
      or nests_a_kit
      or model.labels.size > 40
      or model.counts.size > 100 {
    none
  } else {
    model
  }
}

// The callouts without their places.
data Ref { callout: Int, is_typed: Bool = false }

fn refs_of(figure: Figure) -> Map<PartNumber, Ref> {
  Map.of(assembly.parts(figure.nodes), it => {
    (
      it,
      Ref { callout: figure.callout(it) else panic("it has none"), is_typed: figure.is_typed(it) },
    )
  })
}

fn refuses(refs: Map<PartNumber, Ref>, change: Change) -> Bool {
  match change {
    :set_callout(chosen, callout) =>
      not refs.has(chosen) or refs.any((other, it) => other != chosen and it.callout == callout)
    :release_callout(chosen) => not refs.has(chosen)
    else => false
  }
}

// `nodes` are as the change left them.
fn modeled_refs(
  take refs: Map<PartNumber, Ref>,
  change: Change,
  nodes: [Node],
) -> Map<PartNumber, Ref> {
  var waiting = assembly.parts(nodes)
  refs.retain((number, _) => waiting.has(number))
  match change {
    :set_callout(chosen, callout) => refs[chosen] = Ref { callout, is_typed: true }
    :release_callout(chosen) => refs[chosen].is_typed = false
    :renumber(first) => {
      refs.retain((_, it) => it.is_typed)
      shown = assembly.shown_parts(nodes)
      waiting = first.filter(it => shown.has(it)) + shown + waiting.sorted()
    }
    else => {}
  }

  for number in waiting {
    if refs.has(number) { continue }
    var callout = 1
    while refs.any((_, it) => it.callout == callout) { callout += 1 }
    refs[number] = Ref { callout }
  }

  refs
}

test "each change does what was asked, and is only refused if it has to be" (steps: List<Step>) {
  set_time_limit(120s)
  var figure = each(small(), tangled(), partly_shown())
  var refs = refs_of(figure)
  for step in steps {
    change = change_of(step, figure)
    wanted = modeled(model_of(figure), change, figure.unused_group_id(), figure.unused_piece_id())
    figure.apply(change) catch _ {
      expect wanted is none or refuses(refs, change)
      continue
    }

    expect wanted == model_of(figure) and not refuses(refs, change)
    refs = modeled_refs(refs, change, figure.nodes)
    expect refs == refs_of(figure)
  }
}

test "any pieces that are grouped or moved take along just what the model does" {
  mask = each(0..64)
  ids = List.filled_by(6, id => id).filter(id => (mask >> id) % 2 == 1)
  before = model_of(partly_shown())

  var grouped = partly_shown()
  change = Change.add_group(ids, "New", :repeated(2))
  _ = grouped.apply(change) catch :straddles(_) {}
  expect model_of(grouped) == (modeled(before, change, 4, 6) else before)

  into: Int? = each(none, some(1), some(2), some(3))
  destination = before.path_into(into) else panic("no such group")
  var moved = partly_shown()
  moved.apply(:move(regroup.covering(moved.nodes, ids, into), into, none))
  for id, path in before.paths {
    whole = path.find_where(group => before.is_taken(group, ids) and not destination.has(group))
    expect model_of(moved).paths[id] == match whole {
      some(at) => destination + path[at..].list()
      none => if ids.has(id) { destination } else { path }
    }
  }
}

// Each piece of a group, with the groups between it and that one, as the author would know them.
fn contents(figure: Figure, group: Int) -> Map<Int, List<(Text, Kind)>> {
  model = model_of(figure)
  var found = Map<Int, List<(Text, Kind)>>()
  for id, path in model.paths {
    if path.find(group) is some(at) { found[id] = path[at..].map(it => model.labels[it]) }
  }

  found
}

// The group that a form's change makes or alters.
fn id_for(form: Change, figure: Figure) -> Int {
  if form is :edit_group(id, _, _) { id } else { figure.unused_group_id() }
}

fn expect_as_asked_or_refused(form: Change, seen: Figure, newest: Figure) {
  var meant = seen, saved = newest
  meant.apply(form) catch _ { return }
  saved.apply(form) catch _ { return }
  (mine, made) = (id_for(form, seen), id_for(form, newest))
  wanted = meant.group(mine) else return
  is_same_subject = form is not :edit_group(id, _, _) or newest.group(id) == seen.group(id)

  newest.refuse_if_stale(form, seen) catch _ {
    expect not is_same_subject or saved.group(made)?.members != wanted.members
    return
  }

  expect is_same_subject and contents(saved, made) == contents(meant, mine)
}

type Meanwhile = List<Step> where it.size <= 3

test "whatever another tab does, a form makes the group that was meant, or has to be refused" (
  meanwhile: Meanwhile,
  kind: Few,
) {
  set_time_limit(120s)
  seen = each(small(), tangled(), partly_shown())
  var newest = copy seen
  for step in meanwhile {
    newest.apply(change_of(step, newest)) catch _ { continue }
  }

  var forms = List<Change>()
  for group in assembly.groups(seen.nodes) {
    forms.push(:edit_group(group.id, "Mine", kind_of(kind)))
    forms.push(:enclose_group(group, "Mine", kind_of(kind)))
    forms.push(:add_group(group.piece_ids(), "Mine", kind_of(kind)))
  }

  pieces = assembly.pieces(seen.nodes)
  for i, piece in pieces {
    forms.push(:repeat_piece(piece.id, "Mine", 2))
    forms.push(:add_group([piece.id], "Mine", kind_of(kind)))
    forms.push(:add_group([piece.id, pieces[(i + 1) % pieces.size].id], "Mine", kind_of(kind)))
  }

  for form in forms { expect_as_asked_or_refused(form, seen, newest) }
}
