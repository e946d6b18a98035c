import ../builders { kit, piece, repeated }

test "repeating a group that has since gone is refused" {
  seen = Figure(6, [kit("K", [repeated(2, [piece("A")], id: 2)], id: 1)])
  var figure = copy seen
  figure.apply(:ungroup(2))
  change = Change.enclose_group(2, "Set", :repeated(3))
  expect figure.apply(change, seen: seen) fails Refusal.stale_group_form
}

// Each piece of a group, with the groups between it and that one, as the author would know them.
fn contents(figure: Figure, group: Int) -> Map<Int, List<(Text, Kind)>> {
  model = model_of(figure)
  var found = Map<Int, List<(Text, Kind)>>()
  for id, path in model.paths {
    if path.find(group) is some(at) { found[id] = path[at..].map(it => model.labels[it]) }
  }

  found
}

// The group that a form's change makes or alters.
fn id_for(form: Change, figure: Figure) -> Int {
  if form is :edit_group(id, _, _) { id } else { figure.unused_group_id() }
}

fn expect_as_asked_or_refused(form: Change, seen: Figure, newest: Figure) {
  var meant = seen, saved = newest
  meant.apply(form) catch _ { return }
  saved.apply(form) catch _ { return }
  (mine, made) = (id_for(form, seen), id_for(form, newest))
  wanted = meant.group(mine) else return
  is_same_subject = form is not :edit_group(id, _, _) or newest.group(id) == seen.group(id)

  newest.refuse_if_stale(form, seen) catch _ {
    expect not is_same_subject or saved.group(made)?.members != wanted.members
    return
  }

  expect is_same_subject and contents(saved, made) == contents(meant, mine)
}

type Meanwhile = List<Step> where it.size <= 3

test "whatever another tab does, a form makes the group that was meant, or has to be refused" (
  meanwhile: Meanwhile,
  kind: Few,
) {
  set_time_limit(120s)
  seen = each(small(), tangled(), partly_shown())
  var newest = copy seen
  for step in meanwhile {
    newest.apply(change_of(step, newest)) catch _ { continue }
  }

  var forms = List<Change>()
  for group in assembly.groups(seen.nodes) {
    forms.push(:edit_group(group.id, "Mine", kind_of(kind)))
    forms.push(:enclose_group(group.id, "Mine", kind_of(kind)))
    forms.push(:add_group(group.piece_ids(), "Mine", kind_of(kind)))
  }

  pieces = assembly.pieces(seen.nodes)
  for i, piece in pieces {
    forms.push(:repeat_piece(piece.id, "Mine", 2))
    forms.push(:add_group([piece.id], "Mine", kind_of(kind)))
    forms.push(:add_group([piece.id, pieces[(i + 1) % pieces.size].id], "Mine", kind_of(kind)))
  }

  for form in forms { expect_as_asked_or_refused(form, seen, newest) }
}
