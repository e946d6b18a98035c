// The question that comes before the whole job is replaced.
import widgets/dialog { AlertDialog }
import ./job_file

var is_asking = false
var goes_ahead = false

// Waits for the answer. Saving the job isn't one, so the question stays.
pub fn ask() -> Bool {
  @is_asking = true
  await until not @is_asking
  @goes_ahead
}

fn answer(is_yes: Bool) {
  @goes_ahead = is_yes
  @is_asking = false
}

pub view ReplaceQuestion() {
  if not @is_asking { return }
  <AlertDialog aria-label="Replace the job in hand?" on.close={answer(false)}>
    <h2>"Replace the job in hand?"</h2>
    <p>
      "The job in hand will be replaced. Undo can bring it back, but a reload ends Undo, and so "
      "does a change in another tab."
    </p>
    <footer>
      <button on.click={answer(false)}>"Cancel"</button>
      <button on.click={job_file.save()}>"Save the job as a file"</button>
      <button class="primary" on.click={answer(true)}>"Replace the job"</button>
    </footer>
  </AlertDialog>
}
