import ./builders { every_row, kit, part, piece }

fn small() -> Figure {
  bag = kit("K", [piece("C", id: 2), piece("C", id: 3)], id: 2)
  Figure(6, [piece("A", id: 0), every_row([piece("", id: 1), bag], id: 1), piece("", id: 4)])
}

test "the rows can't be counted twice, however the groups come to be nested" {
  var figure = small()
  figure.apply(:add_group([4], "Other", :every_row))
  change = each(
    Change.add_group([1], "Inner", :every_row),
    Change.add_group([1, 2, 3], "Outer", :every_row),
    Change.edit_group(2, "Kit", :every_row),
    Change.move([:group(3)], 2, none),
  )
  expect figure.apply(change) fails Refusal.rows_in_rows(_, _)
}

test "a kit and a piece can't share a number" {
  var figure = small()
  expect figure.apply(:set_number([2], part("K"))) fails Refusal.kit_and_piece(_)
  expect figure.apply(:add_group([4], "Bag", :kit(part("A")))) fails Refusal.kit_and_piece(_)
}

test "the group after the last that fits is refused" {
  var figure = small()
  for _ in 0..38 { figure.apply(:add_group([0], "Set", :repeated(2))) }
  expect figure.apply(:add_group([0], "Set", :repeated(2))) fails Refusal.too_many_groups
}

test "ungrouping a kit frees its callout, and renumbering closes the gap" {
  var figure = small()
  figure.apply(:ungroup(2))
  expect figure.callout(part("K")) is none and figure.callout(part("C")) == 3
  figure.apply(:renumber([part("C")]))
  expect figure.callout(part("C")) == 1 and figure.callout(part("A")) == 2
}

type Few = Int where 0 <= it <= 5

type Step =
  | number(List<Few>, Few)
  | wrap(List<Few>, Few)
  | alter(Few, Few)
  | ungroup(Few)
  | move_piece(Few, Few?)
  | move_group(Few, Few?)

fn kind_of(choice: Few) -> Kind {
  match choice {
    0 => :every_row
    1 | 2 => :repeated(choice)
    else => :kit(part("P{choice + 2}"))
  }
}

fn change_of(step: Step) -> Change {
  match step {
    :number(ids, choice) => :set_number(ids.map(id => Int(id)), part("P{choice}"))
    :wrap(ids, choice) => :add_group(ids.map(id => Int(id)), "New", kind_of(choice))
    :alter(id, choice) => :edit_group(id, "Altered", kind_of(choice))
    :ungroup(id) => :ungroup(id)
    :move_piece(id, into) => :move([:piece(id)], into.map(it => Int(it)), :piece(2))
    :move_group(id, into) => :move([:group(id)], into.map(it => Int(it)), none)
  }
}

test "no run of changes loses or doubles a piece, or leaves a group empty" (steps: List<Step>) {
  var figure = small()
  for step in steps {
    figure.apply(change_of(step)) catch _ { continue }
    groups = assembly.groups(figure.nodes)
    expect assembly.pieces(figure.nodes).map(it => it.id).sorted() == [0, 1, 2, 3, 4]
    expect Set.of(groups.map(group => group.id)).size == groups.size
    expect groups.all(group => not group.members.is_empty())
  }
}
