// Tells the author why what she asked for wasn't done, either in her form or in a toast.
import widgets/toasts
import ../rules/assembly
import ../rules/callouts
import ../rules/figure { Change, Figure }
import ../rules/refusal { Refusal }
import ../state/work

// What a form says of text that it can't read.
pub const number_advice = "A part number has up to 24 letters, digits and dashes, with no spaces."
pub const times_advice = "Enter a whole number from 1 to {assembly.max_times}."
pub const callout_advice = "A callout is a whole number from 1 to {callouts.max_typed}."

pub view Alert(problem: Str) {
  if not problem.is_empty() { <p class="danger" role="alert">{problem}</p> }
}

// The forms that show a refusal themselves. Every other control uses `attempt`.
pub type Form = dialog | number_form | callout_form

// A refused change may bring in work that another tab has saved. The panel's forms follow the job,
// so that work can take one away along with its message. Each has its own rule for when to use a
// toast instead.
fn Form.needs_toast(self, refusal: Refusal, brought_in_work: Bool) -> Bool {
  match self {
    // It stays open, whatever happens to the job.
    :dialog => false
    // It goes when its piece does.
    :number_form => refusal is :stale_choice(_)
    // It also starts over when its part's callout or mark changes, whatever the refusal.
    :callout_form => brought_in_work
  }
}

// Makes the change. If it's refused, returns the reason for the form to show, or else has put that
// in a toast. So for a dialog, none means that the change was made.
pub fn submit(form: Form, change: Change, seen: Figure? = none) -> Text? {
  before = copy work.current
  work.apply(change, seen: seen) catch refusal {
    if not form.needs_toast(refusal, work.current != before) { return refusal.message() }
    warn(refusal)
  }

  none
}

// Makes the change, or else says why not in a toast.
pub fn attempt(change: Change) {
  work.apply(change) catch refusal { warn(refusal) }
}

fn warn(refusal: Refusal) { toasts.show(refusal.message(), kind: :warning) }
