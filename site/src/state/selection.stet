// What the author has picked out on the drawing.
import ../drawing/planter
import ../drawing/shapes { Shape }
import ../rules/assembly { Group, Item, PartNumber, Piece }
import ../rules/catalog
import ./work

type Selection = pieces(List<Int>) | group(Int)

var chosen = Selection.pieces([])

// A finger has no Shift key.
pub var selects_several = false

// The selected group, unless it has since gone.
pub live group: Group? = if @chosen is :group(id) { work.current.group(id) } else { none }

// A piece that isn't shown may have gone too.
pub live pieces: List<Piece> = match @chosen {
  :pieces(picked) => picked.filter_map(id => work.pieces.first_where(piece => piece.id == id))
  :group(_) => assembly.pieces(@group?.members else [])
}

pub live ids: List<Int> = @pieces.map(piece => piece.id)

pub live items: List<Item> = match @group {
  some(whole) => [:group(whole.id)]
  none => @ids.map(id => Item.piece(id))
}

pub fn set_selects_several(is_on: Bool) { @selects_several = is_on }

pub fn is_adding(event: PointerEvent) -> Bool {
  @selects_several or event.shift or event.ctrl or event.meta
}

pub fn select_pieces(picked: List<Int>) { @chosen = :pieces(picked) }
pub fn clear() { select_pieces([]) }

// With `adds`, the item joins the selection, or leaves it if it's there already.
pub fn select(item: Item, adds: Bool = false) {
  match item {
    :piece(id) => if adds { toggle([id]) } else { select_pieces([id]) }
    :group(id) => if adds { toggle(work.current.piece_ids_in(id)) } else { @chosen = :group(id) }
  }
}

fn toggle(picked: List<Int>) {
  if picked.all(id => @ids.has(id)) {
    select_pieces(@ids.filter(id => not picked.has(id)))
  } else {
    add(picked)
  }
}

pub fn add(picked: List<Int>) { select_pieces(@ids + picked.filter(id => not @ids.has(id))) }

pub fn has(item: Item) -> Bool {
  match item {
    :piece(id) => @ids.has(id)
    :group(id) => @group?.id == id
  }
}

pub fn select_part(part: PartNumber) {
  match catalog.kits_numbered(work.current, part) {
    [] => select_pieces(work.pieces_numbered(part))
    [kit] => select(:group(kit.id))
    kits => select_pieces(Set.of(kits.flat_map(kit => kit.piece_ids())).keys())
  }
}

pub fn shape_of(piece: Piece) -> Shape? {
  if piece.is_drawn() { planter.pieces[piece.id].shape } else { none }
}

// Goes on from the selection, so that a piece can be skipped, and takes its look-alikes along.
pub fn select_next_unnumbered() {
  waiting = Set.of(work.unnumbered.map(id => planter.pieces[id].shape)).keys()
  if waiting.is_empty() { return }
  at = waiting.find_where(shape => @pieces.any(piece => shape_of(piece) == shape)) else -1
  next = waiting[(at + 1) % waiting.size]
  select_pieces(planter.shaped_like(next).filter(id => work.unnumbered.has(id)))
}
