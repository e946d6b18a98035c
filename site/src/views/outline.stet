// The groups as a tree, in which pieces and groups can be dragged from one to another.
import extra/tree_view
import extra/tree_view/movable { Movable }
import extra/viewers/trees
import ../drawing/planter
import ../rules/assembly { Item, Node, Rows }
import ../state/selection
import ../state/work
import ./problems

fn row_id(item: Item) -> Text {
  match item {
    :piece(id) => "piece {id}"
    :group(id) => "group {id}"
  }
}

fn item_of(row: Text?) -> Item? {
  assembly.flattened(work.current.nodes)
    .map(node => node.item())
    .first_where(item => row_id(item) == row)
}

fn row_for(node: Node, rows: Rows) -> trees.Item {
  id = row_id(node.item())
  match node {
    :piece(piece)
      if piece.number is some(part) and piece.unshown_count is some(count) => trees.Item {
        id,
        label: if work.description(part).is_empty() { "Part" } else { work.description(part) },
        detail: "{part} × {count}, not shown",
      }
    :piece(piece) => trees.Item {
      id,
      label: planter.pieces[piece.id].shape.title,
      detail: piece.number.map(it => "{it}") else "no number",
    }
    :group(group) => trees.Item {
      id,
      label: group.name,
      detail: group.kind.label(rows),
      children: group.members.map(member => row_for(member, rows)),
      starts_open: group.kind == :every_row,
    }
  }
}

fn move(dropped: movable.Move) {
  item = item_of(dropped.id) else return
  into = if item_of(dropped.parent) is some(:group(id)) { some(id) } else { none }
  problems.attempt(:move([item], into, item_of(dropped.before)))
}

// An unshown piece can't be clicked on the drawing, so this is where it joins a selection.
fn pick(item: Item, adds: Bool) {
  is_unshown = item is :piece(id) and not work.drawn.any(piece => piece.id == id)
  selection.select(item, adds: adds and is_unshown)
}

pub view Outline() {
  // The tree doesn't say which keys were held for a click.
  var adds = false
  live content = trees.from_items(work.current.nodes.map(node => row_for(node, work.current.rows)))
  live selected = if selection.items is [only] { some(row_id(only)) } else { none }
  live tree = tree_view.tree(
    @content,
    selected: @selected,
    selects_branches: true,
    on.select: if item_of(value) is some(item) { pick(item, @adds or selection.selects_several) },
  )

  <div
    role="presentation"
    style.height="100%"
    on.pointerup={@adds = selection.is_adding(event)}
    on.click={@adds = false}
  >
    <Movable tree={@tree} label="Groups and pieces" style.height="100%" on.move={move(value)}/>
  </div>
}
