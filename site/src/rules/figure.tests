// What the tests in figure/ share: small figures, generated changes, and a model that has no tree.
import ./builders { every_row, kit, part, piece, repeated, unshown }

fn small() -> Figure {
  bag = kit("K", [piece("C", id: 2), piece("C", id: 3)], id: 2)
  Figure(6, [piece("A", id: 0), every_row([piece("", id: 1), bag], id: 1), piece("", id: 4)])
}

type Few = Int where 0 <= it <= 5

type Step =
  | number(List<Few>, Few)
  | erase(List<Few>)
  | add(Few, Times, Few)
  | recount(Few, Times)
  | remove(Few)
  | wrap(List<Few>, Few)
  | repeat_piece(Few)
  | enclose(Few, Few)
  | alter(Few, Few)
  | ungroup(Few)
  | move_piece(Few, Few?)
  | move_group(Few, Few?)
  | rows(Rows)
  | renumber(Few)
  | set_callout(Few, Few)
  | release_callout(Few)

fn kind_of(choice: Few) -> Kind {
  match choice {
    0 => :every_row
    1 | 2 => :repeated(choice)
    else => :kit(part("P{choice + 2}"))
  }
}

fn change_of(step: Step, figure: Figure) -> Change {
  match step {
    :number(ids, choice) => :set_number(ids.map(id => Int(id)), part("P{choice}"))
    :erase(ids) => :set_number(ids.map(id => Int(id)), none)
    :add(choice, count, into) => :add_unshown(part("P{choice}"), count, figure.group(into)?.id)
    :recount(id, count) => :set_count(id, count)
    :remove(id) => :remove_unshown(id)
    :wrap(ids, choice) => :add_group(ids.map(id => Int(id)), "New", kind_of(choice))
    :repeat_piece(id) => :repeat_piece(id, "New", 3)
    :enclose(at, choice) => {
      groups = assembly.groups(figure.nodes)
      if groups.is_empty() { return :add_group([0], "New", kind_of(choice)) }
      :enclose_group(groups[at % groups.size].id, "New", kind_of(choice))
    }
    :alter(id, choice) => :edit_group(id, "Altered", kind_of(choice))
    :ungroup(id) => :ungroup(id)
    :move_piece(id, into) => :move([:piece(id)], into.map(it => Int(it)), :piece(2))
    :move_group(id, into) => :move([:group(id)], into.map(it => Int(it)), none)
    :rows(count) => :set_rows(count)
    :renumber(choice) => :renumber([part("P{choice}")])
    :set_callout(choice, callout) =>
      :set_callout(some_part(figure, choice), if callout == 0 { 999 } else { callout })
    :release_callout(choice) => :release_callout(some_part(figure, choice))
  }
}

// It's usually one of the figure's.
fn some_part(figure: Figure, choice: Few) -> PartNumber {
  parts = assembly.parts(figure.nodes) + [part("P0")]
  parts[choice % parts.size]
}

// A figure without the tree: the ids of the groups around each piece, outermost first. Only a
// piece that isn't shown has a count.
data Model {
  paths: Map<Int, List<Int>>,
  numbers: Map<Int, PartNumber?>,
  counts: Map<Int, Times>,
  labels: Map<Int, (Text, Kind)>,
}

fn model_of(figure: Figure) -> Model {
  pieces = assembly.pieces(figure.nodes).sorted_by(it => it.id)
  Model {
    paths: Map.of(
      pieces,
      it => (it.id, (assembly.path_to(figure.nodes, :piece(it.id)) else []).map(group => group.id)),
    ),
    numbers: Map.of(pieces, it => (it.id, it.number)),
    counts: Map.of(pieces.filter_map(it => some((it.id, try it.unshown_count))), it => it),
    labels: Map.of(assembly.groups(figure.nodes), group => (group.id, (group.name, group.kind))),
  }
}

// The groups down to this one, and itself.
fn Model.path_into(self, group: Int?) -> List<Int>? {
  id = group else return []
  path = try @paths.values().first_where(it => it.has(id))
  path[..(try path.find(id)) + 1].list()
}

fn Model.pieces_in(self, group: Int) -> List<Int> {
  @paths.keys().filter(id => @paths[id].has(group))
}

// All of a group's drawn pieces are enough. With none drawn, its pieces have to be selected.
fn Model.is_taken(self, group: Int, ids: [Int]) -> Bool {
  held = @pieces_in(group)
  drawn = held.filter(id => not @counts.has(id))
  if drawn.is_empty() { held.all(id => ids.has(id)) } else { drawn.all(id => ids.has(id)) }
}

// Returns false if the pieces have only part of a group and something outside it.
fn Model.wrap(edit self, ids: [Int], added: Int) -> Bool {
  chosen = @paths.keys().filter(id => ids.has(id))
  partly_chosen = @paths.keys().filter(id => not ids.has(id)).flat_map(id => @paths[id])
  outside = chosen.map(id => @paths[id].filter(group => partly_chosen.has(group)))
  if outside.any(path => path != outside[0]) { return false }
  for id in chosen { @paths[id].insert(outside[0].size, added) }
  true
}

fn Model.move(edit self, item: Item, into: Int?) {
  destination = @path_into(into) else return
  for id, edit path in @paths {
    match item {
      :piece(moved) => if id == moved { path = destination }
      :group(moved) => if path.find(moved) is some(at) and not destination.has(moved) {
        path = destination + path[at..].list()
      }
    }
  }
}

// Each two kits of one number that are around the same piece, the outer first.
fn Model.kits_in_their_own_number(self) -> List<(Int, Int)> {
  var pairs = List<(Int, Int)>()
  for _, path in @paths {
    for depth, inner in path {
      kind = @labels[inner].1
      for outer in path[..depth] {
        if kind is :kit(_) and @labels[outer].1 == kind { pairs.push((outer, inner)) }
      }
    }
  }

  pairs
}

// An earlier page could save this, which has one P5 within another, and a third beside them.
fn tangled() -> Figure {
  inner = repeated(2, [kit("P5", [piece("C", id: 2)], id: 3), piece("C", id: 3)], id: 2)
  Figure(6, [
    piece("A", id: 0),
    kit("P5", [piece("", id: 1), inner], id: 1),
    kit("P5", [piece("", id: 4)], id: 4),
  ])
}

// Kit P6 has nothing drawn, and the kit around it has two drawn pieces, one of them in a repeat.
fn partly_shown() -> Figure {
  hidden = kit("P6", [unshown(2, "A", id: 1), unshown(3, "U", id: 2)], id: 3)
  inner = repeated(2, [piece("C", id: 3), unshown(4, "U", id: 4)], id: 2)
  Figure(6, [piece("A", id: 0), kit("P5", [hidden, inner, piece("", id: 5)], id: 1)])
}

// Returns none if the change has to be refused.
fn modeled(take model: Model, change: Change, added: Int, new_piece: Int) -> Model? {
  excused = model.kits_in_their_own_number()
  match change {
    :set_number(ids, number) => for id in ids {
      if model.paths.has(id) and (number is not none or not model.counts.has(id)) {
        model.numbers[id] = number
      }
    }
    :add_unshown(number, count, into) => {
      model.paths[new_piece] = try model.path_into(into)
      model.numbers[new_piece] = some(number)
      model.counts[new_piece] = count
    }
    :set_count(id, count) => if model.counts.has(id) { model.counts[id] = count }
    :remove_unshown(id) => if model.counts.swap_remove(id) is not none {
      model.paths.retain((other, _) => other != id)
      model.numbers.retain((other, _) => other != id)
    }
    :add_group(ids, name, kind) => {
      all = model.paths.keys()
      is_several = all.count(id => ids.has(id)) > 1
      along = all.filter(id => is_several and model.paths[id].any(it => model.is_taken(it, ids)))
      if not model.wrap(ids + along, added) { return none }
      model.labels[added] = (name, kind)
    }
    :repeat_piece(id, name, times) => if model.paths.has(id) {
      model.paths[id].push(added)
      model.labels[added] = (name, :repeated(times))
    }
    :enclose_group(selected, name, kind) => {
      if kind is :repeated(_) {
        for _, edit path in model.paths {
          if path.find(selected) is some(at) { path.insert(at, added) }
        }
      } else if not model.wrap(model.pieces_in(selected), added) {
        return none
      }

      model.labels[added] = (name, kind)
    }
    :edit_group(id, name, kind) => model.labels[id] = (name, kind)
    :ungroup(id) => for _, edit path in model.paths { path.retain(group => group != id) }
    :move(items, into, _) => for item in items { model.move(item, into) }
    :set_rows(_) | :renumber(_) | :set_callout(_, _) | :release_callout(_) => {}
  }

  used = model.paths.values().flatten()
  model.labels.retain((id, _) => used.has(id))
  counts_rows_twice =
    model.paths.any((_, path) => path.count(id => model.labels[id].1 == :every_row) > 1)
  shares_a_number =
    model.labels.any((_, label) => label.1 is :kit(number) and model.numbers.values().has(number))
  nests_a_kit = model.kits_in_their_own_number().any(pair => not excused.has(pair))
  if counts_rows_twice
      or shares_a_number
      or nests_a_kit
      or model.labels.size > 40
      or model.counts.size > 100 {
    none
  } else {
    model
  }
}

// The callouts without their places.
data Ref { callout: Int, is_typed: Bool = false }

fn refs_of(figure: Figure) -> Map<PartNumber, Ref> {
  Map.of(assembly.parts(figure.nodes), it => {
    (
      it,
      Ref { callout: figure.callout(it) else panic("it has none"), is_typed: figure.is_typed(it) },
    )
  })
}

fn refuses(refs: Map<PartNumber, Ref>, change: Change) -> Bool {
  match change {
    :set_callout(chosen, callout) =>
      not refs.has(chosen) or refs.any((other, it) => other != chosen and it.callout == callout)
    :release_callout(chosen) => not refs.has(chosen)
    else => false
  }
}

// `nodes` are as the change left them.
fn modeled_refs(
  take refs: Map<PartNumber, Ref>,
  change: Change,
  nodes: [Node],
) -> Map<PartNumber, Ref> {
  var waiting = assembly.parts(nodes)
  refs.retain((number, _) => waiting.has(number))
  match change {
    :set_callout(chosen, callout) => refs[chosen] = Ref { callout, is_typed: true }
    :release_callout(chosen) => refs[chosen].is_typed = false
    :renumber(first) => {
      refs.retain((_, it) => it.is_typed)
      shown = assembly.shown_parts(nodes)
      waiting = first.filter(it => shown.has(it)) + shown + waiting.sorted()
    }
    else => {}
  }

  for number in waiting {
    if refs.has(number) { continue }
    var callout = 1
    while refs.any((_, it) => it.callout == callout) { callout += 1 }
    refs[number] = Ref { callout }
  }

  refs
}
