// The job in hand, and all that follows from it.
import storage
import extra/undo
import widgets/toasts
import ../destinations as menu
import ../drawing/halo
import ../drawing/overlay
import ../drawing/planter
import ../drawing/tag
import ../job { Job }
import ../rules/assembly { PartNumber }
import ../rules/catalog
import ../rules/figure { Change, Figure }
import ../rules/parts_list { PartsList }
import ../rules/review { Review, read_list }
import ../sample

pub var history = undo.History<Job>.new(max_steps: 200)

// Undo mustn't erase what another tab has done.
live store =
  storage.slot("job", sample_job(), to_text: job.to_json, on.outside_change: @history.clear())

pub live saved = @store.value
pub live current = @saved.figure

live reading = read_list(@saved.parts_csv)
pub live list: PartsList = if @reading is :accepted(parts) { parts } else { Map() }
pub live list_problem: Text? = if @reading is :refused(reason) { reason } else { none }

pub live matters = Review(@current, @reading)
pub live has_list = @matters.has_list
pub live disagreements = @matters.disagreements
pub live unnumbered = @matters.unnumbered

// Each drawn piece is at its id.
pub live drawn = assembly.drawn_pieces(@current.nodes).sorted_by(piece => piece.id)
pub live pieces = @drawn + assembly.unshown_pieces(@current.nodes)
pub live balloons = overlay.balloons_for(@current)
pub live lines = catalog.lines(@current, @list)
pub live halos = halo.halos_for(@current)
pub live tags = tag.tags_for(@halos, @balloons)
pub live destinations = menu.destinations(@current)

pub fn sample_job() -> Job {
  Job { figure: sample.half_done(), parts_csv: sample.parts_csv }
}

// Every change comes through here, and is one step for Undo. It's made to the newest saved job,
// which this tab may not have heard of yet. Returns whether that changed.
fn revise<E>(make_change: pure fn(edit Job) fails E) -> ignorable Bool fails E {
  before = @store.change(newest => {
    found = copy newest
    make_change(edit newest)
    found
  })

  if before == @saved { return false }
  @history.record(before)
  true
}

// A blank drawing keeps engineering's list.
pub type Replacement = blank_drawing | job(Job)

// Returns whether the job changed.
pub fn replace_job(next: Replacement) -> Bool {
  revise(it => it = match next {
    :blank_drawing => Job { ..it, figure: sample.blank() }
    :job(other) => copy other
  })
}

pub fn use_list(parts_csv: Text, opened_on: Text) {
  revise(it => it.replace_list(parts_csv, opened_on))
}

pub fn undo_change() {
  var earlier = copy @saved
  if @history.undo(edit earlier) { restore(earlier) }
}

pub fn redo_change() {
  var later = copy @saved
  if @history.redo(edit later) { restore(later) }
}

// If another tab has saved since, its job stands.
fn restore(remembered: Job) {
  shown = copy @saved
  @store.change(newest => if newest == shown { newest = copy remembered })
}

// Fails with the figure's refusal, and then changes nothing. The change was chosen on what this tab
// shows, unless a form that stays open passes the figure that was `seen` earlier.
pub fn apply(change: Change, seen: Figure? = none) {
  chosen_on = some(copy (seen else @current))
  revise(it => {
    var changed = it.figure
    changed.apply(change, seen: chosen_on)
    it = Job { ..it, figure: changed }
  })
}

pub fn pieces_numbered(number: PartNumber?) -> List<Int> {
  @pieces.filter(piece => piece.number == number).map(piece => piece.id)
}

pub fn is_disputed(part: PartNumber) -> Bool { @disagreements.any(found => found.part == part) }

// Engineering's words are used where there are any.
pub fn description(part: PartNumber) -> Text {
  if @list.get(part) is some(listed) and not listed.description.is_empty() {
    return listed.description
  }

  if @drawn.first_where(it => it.number == part) is some(piece) {
    return planter.pieces[piece.id].shape.title
  }

  catalog.kits_numbered(@current, part).first()?.name else ""
}

task report_lost_work {
  run while @store.is_unreadable

  toasts.show(
    "Your saved work couldn't be read, so this is the sample job.",
    kind: :error,
    duration: 0s,
  )
}
