import ../builders { part }

test "the rows can't be counted twice, however the groups come to be nested" {
  var figure = small()
  figure.apply(:add_group([4], "Other", :every_row))
  change = each(
    Change.add_group([1], "Inner", :every_row),
    Change.add_group([1, 2, 3], "Outer", :every_row),
    Change.edit_group(2, "Kit", :every_row),
    Change.move([:group(3)], 2, none),
  )
  expect figure.apply(change) fails Refusal.flawed(:rows_in_rows(_, _))
}

test "a kit and a piece can't share a number" {
  var figure = small()
  expect figure.apply(:set_number([2], part("K"))) fails Refusal.flawed(:kit_and_piece(_))
  expect figure.apply(:add_group([4], "Bag", :kit(part("A")))) fails Refusal.flawed(
    :kit_and_piece(_)
  )
}

test "the group after the last that fits is refused" {
  var figure = small()
  for _ in 0..38 { figure.apply(:add_group([0], "Set", :repeated(2))) }
  expect figure.apply(:add_group([0], "Set", :repeated(2))) fails Refusal.flawed(:too_many_groups)
}

test "an unshown piece is refused a kit's number, a 101st place, or a group that has changed" {
  var figure = small()
  expect figure.apply(:add_unshown(part("K"), 1, none)) fails Refusal.flawed(:kit_and_piece(_))
  figure.apply(:add_unshown(part("U"), 999, 2))
  expect figure.apply(:add_group([4], "Bag", :kit(part("U")))) fails Refusal.flawed(
    :kit_and_piece(_)
  )
  figure.apply(each(Change.ungroup(2), :edit_group(2, "Kit", :repeated(2))))
  expect figure.apply(:add_unshown(part("U"), 1, 2), seen: small()) fails Refusal.stale_choice(
    "Kit"
  )
  for _ in 1..100 { figure.apply(:add_unshown(part("U"), 999, none)) }
  expect figure.apply(:add_unshown(part("U"), 1, none)) fails Refusal.flawed(:too_many_unshown)
}

test "ungrouping a kit frees its callout, and renumbering closes the gap" {
  var figure = small()
  figure.apply(:ungroup(2))
  expect figure.callout(part("K")) is none and figure.callout(part("C")) == 3
  figure.apply(:renumber([part("C")]))
  expect figure.callout(part("C")) == 1 and figure.callout(part("A")) == 2
}

test "a callout that another part has is refused, whether or not it was typed" {
  var figure = small()
  if each(false, true) { figure.apply(:set_callout(part("K"), 2)) }
  expect figure.apply(:set_callout(part("A"), 2)) fails Refusal.callout_taken(2, "K")
  figure.apply(:set_callout(part("K"), 999))
  figure.apply(:set_callout(part("A"), 2))
  expect ["A", "K", "C"].map(it => figure.callout(part(it))) == [2, 999, 3]
}

test "renumbering goes around a typed callout, which is forgotten with its kit" {
  var figure = small()
  figure.apply(:set_callout(part("K"), 2))
  figure.apply(:renumber([part("K"), part("C")]))
  expect ["C", "K", "A"].map(it => figure.callout(part(it))) == [1, 2, 3]
  figure.apply(:ungroup(2))
  expect figure.apply(:set_callout(part("K"), 9)) fails Refusal.stale_choice("K")
  figure.apply(:add_group([2, 3], "Kit", :kit(part("K"))))
  expect not figure.is_typed(part("K"))
}

test "no run of changes loses or doubles a piece, or leaves a group empty" (steps: List<Step>) {
  var figure = small()
  for step in steps {
    figure.apply(change_of(step, figure)) catch _ { continue }
    groups = assembly.groups(figure.nodes)
    ids = assembly.pieces(figure.nodes).map(it => it.id)
    expect assembly.drawn_pieces(figure.nodes).map(it => it.id).sorted() == [0, 1, 2, 3, 4]
    expect Set.of(ids).size == ids.size
    expect Set.of(groups.map(group => group.id)).size == groups.size
    expect groups.all(group => not group.members.is_empty())
  }
}

test "each change does what was asked, and is only refused if it has to be" (steps: List<Step>) {
  set_time_limit(120s)
  var figure = each(small(), tangled(), partly_shown())
  var refs = refs_of(figure)
  for step in steps {
    change = change_of(step, figure)
    wanted = modeled(model_of(figure), change, figure.unused_group_id(), figure.unused_piece_id())
    figure.apply(change) catch _ {
      expect wanted is none or refuses(refs, change)
      continue
    }

    expect wanted == model_of(figure) and not refuses(refs, change)
    refs = modeled_refs(refs, change, figure.nodes)
    expect refs == refs_of(figure)
  }
}

test "any pieces that are grouped or moved take along just what the model does" {
  mask = each(0..64)
  ids = List.filled_by(6, id => id).filter(id => (mask >> id) % 2 == 1)
  before = model_of(partly_shown())

  var grouped = partly_shown()
  change = Change.add_group(ids, "New", :repeated(2))
  _ = grouped.apply(change) catch :straddles(_) {}
  expect model_of(grouped) == (modeled(before, change, 4, 6) else before)

  into: Int? = each(none, some(1), some(2), some(3))
  destination = before.path_into(into) else panic("no such group")
  var moved = partly_shown()
  moved.apply(:move(regroup.covering(moved.nodes, ids, into), into, none))
  for id, path in before.paths {
    whole = path.find_where(group => before.is_taken(group, ids) and not destination.has(group))
    expect model_of(moved).paths[id] == match whole {
      some(at) => destination + path[at..].list()
      none => if ids.has(id) { destination } else { path }
    }
  }
}
