// The job in hand, and all that follows from it.
import widgets/toasts
import ../drawing/overlay
import ../drawing/planter
import ../rules/assembly { PartNumber }
import ../rules/catalog
import ../rules/figure { Change }
import ../rules/parts_list
import ../rules/reconcile
import ../sample

pub var current = sample.half_done()

pub live list = parts_list.parse(sample.parts_csv) catch _ {
  panic("the sample's list can be read")
}

pub live pieces = assembly.pieces(@current.nodes).sorted_by(piece => piece.id)
pub live balloons = overlay.balloons_for(@current)
pub live lines = catalog.lines(@current, @list)
pub live disagreements = reconcile.disagreements(@current, @list)
pub live unnumbered = pieces_numbered(none)
pub live halos = overlay.halos(@current)

// Fails with the figure's refusal, and then changes nothing.
pub fn apply(change: Change) { @current.apply(change) }

// The same, for a control that has nowhere of its own to show a refusal.
pub fn attempt(change: Change) {
  apply(change) catch refusal { toasts.show(refusal.message(), kind: :warning) }
}

pub fn pieces_numbered(number: PartNumber?) -> List<Int> {
  @pieces.filter(piece => piece.number == number).map(piece => piece.id)
}

pub fn is_disputed(part: PartNumber) -> Bool { @disagreements.any(found => found.part == part) }

// Engineering's words are used where there are any.
pub fn description(part: PartNumber) -> Text {
  if @list.get(part) is some(listed) and not listed.description.is_empty() {
    return listed.description
  }

  if pieces_numbered(part).first() is some(id) { return planter.pieces[id].shape.title }
  catalog.kits_numbered(@current, part).first()?.name else ""
}
