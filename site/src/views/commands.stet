// The commands that aren't about one piece, with their buttons and their keys.
import icons { Icon }
import uploads { FileButton }
import widgets/dialog { Dialog }
import widgets/menus { Menu, MenuItem }
import widgets/shortcuts { Command }
import widgets/toasts
import ../state/selection
import ../state/work
import ./cursor
import ./job_file
import ./replace_question { ReplaceQuestion }

type Shortcut = undo | redo | select_all | select_next | deselect | enter_number | help

const commands: List<Command<Shortcut>> = [
  Command { id: Shortcut.enter_number, label: "Type the part number", keys: "p" },
  Command { id: Shortcut.select_next, label: "Select the next piece with no number", keys: "n" },
  Command { id: Shortcut.select_all, label: "Select every piece", keys: "a" },
  Command { id: Shortcut.deselect, label: "Clear the selection", keys: "escape" },
  Command { id: Shortcut.undo, label: "Undo", keys: "mod+z" },
  Command { id: Shortcut.redo, label: "Redo", keys: "mod+shift+z" },
  Command { id: Shortcut.help, label: "Show these shortcuts", keys: "?" },
]

var listener = shortcuts.Listener()
var shows_help = false

pub fn press(event: KeyEvent) {
  match @listener.press(event, commands) else return {
    :undo => work.undo_change()
    :redo => work.redo_change()
    :select_all => selection.select_pieces(work.pieces.map(piece => piece.id))
    :select_next => selection.select_next_unnumbered()
    :deselect => selection.clear()
    :enter_number => cursor.put_in("part-number")
    :help => @shows_help = true
  }
}

action start(news: Text, next: work.Replacement) {
  skip if running

  if not await replace_question.ask() { return }
  selection.clear()
  has_changed = work.replace_job(next)
  toasts.show(if has_changed { "{news} Undo brings back what you had." } else { "{news}" })
}

action open_file(file: File) {
  queue if running

  match await job_file.read(file) {
    some(opened) => start("Opened {Files.name(file)}.", :job(opened))
    none => toasts.show("{Files.name(file)} isn't a job that this page saved.", kind: :error)
  }
}

pub view Commands() {
  <div class="row end" style.gap="0.15rem">
    <button
      class="ghost icon"
      aria-label="Undo"
      data-tip="Undo"
      disabled={not work.history.can_undo()}
      on.click={work.undo_change()}
    >
      <Icon name={icons.undo_2}/>
    </button>
    <button
      class="ghost icon"
      aria-label="Redo"
      data-tip="Redo"
      disabled={not work.history.can_redo()}
      on.click={work.redo_change()}
    >
      <Icon name={icons.redo_2}/>
    </button>
    <FileButton
      class="ghost icon"
      aria-label="Open a job"
      data-tip="Open a job"
      accept=".json"
      multiple={false}
      on.files={for file in value { open_file(file) }}
    >
      <Icon name={icons.folder_open}/>
    </FileButton>
    <MoreMenu/>
  </div>
  if @shows_help { <Help/> }
  <ReplaceQuestion/>
}

view MoreMenu() {
  <Menu class="ghost icon" aria-label="More">
    view label() { <Icon name={icons.ellipsis}/> }
    <MenuItem on.click={job_file.save()}>"Save the job as a file"</MenuItem>
    <MenuItem on.click={start("The drawing is blank.", :blank_drawing)}>
      "Start from a blank drawing"
    </MenuItem>
    <MenuItem on.click={start("This is the sample job.", :job(work.sample_job()))}>
      "Go back to the sample job"
    </MenuItem>
    <MenuItem on.click={@shows_help = true}>"Keyboard shortcuts"</MenuItem>
  </Menu>
}

view Help() {
  <Dialog aria-label="Keyboard shortcuts" on.close={@shows_help = false}>
    <h2>"Keyboard shortcuts"</h2>
    <shortcuts.Sheet commands={commands}/>
    <footer><button on.click={@shows_help = false}>"Close"</button></footer>
  </Dialog>
}
