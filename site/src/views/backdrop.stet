// The paper behind the pieces. A click on it clears the selection, and a drag selects with a box.
import ../drawing/geometry { Point }
import ../drawing/planter
import ../rules/balloons { sheet_height, sheet_width }
import ../state/selection

// A press that moves less than this is a click.
const least_drag = 6.0

fn on_sheet(event: PointerEvent) -> Point {
  Point(event.x, event.y) * (F64(sheet_width) / event.width)
}

fn pieces_between(corner: Point, opposite: Point) -> List<Int> {
  planter.pieces.filter_map(
    piece => if geometry.center(piece.outline).is_between(corner, opposite) {
      some(piece.id)
    } else {
      none
    }
  )
}

pub view Backdrop(is_zoomed: Bool, children: view()) {
  var start: Point? = none
  var end: Point? = none

  fn press(event: PointerEvent) {
    @end = none

    // Those drags are left to move the picture.
    if event.button != 0 or event.touch or (is_zoomed and not event.shift) { return }
    event.stop_propagation()
    @start = on_sheet(event)
  }

  fn drag(event: PointerEvent) {
    corner = @start else return
    if @end is not none or (on_sheet(event) - corner).length() >= least_drag {
      @end = on_sheet(event)
    }
  }

  fn release(event: PointerEvent) {
    corner = @start.take() else return
    opposite = @end else return
    if not selection.is_adding(event) { selection.clear() }
    selection.add(pieces_between(corner, opposite))
  }

  <rect
    id="backdrop"
    width={sheet_width}
    height={sheet_height}
    fill="transparent"
    role="presentation"
    on.pointerdown={press(event)}
    on.pointermove={drag(event)}
    on.pointerup={release(event)}
    on.pointercancel={@start = none}
    on.click={if @end is none and not selection.is_adding(event) { selection.clear() }}
  />
  children()
  if @start is some(a) and @end is some(b) {
    <path class="marquee" d="M{a.x} {a.y}H{b.x}V{b.y}H{a.x}Z"/>
  }
}
