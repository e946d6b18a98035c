// The inspector's controls for a selected piece that isn't shown.
import ../rules/assembly { Piece }
import ../state/selection
import ../state/work
import ./problems { Alert, times_advice }

pub view UnshownRow(piece: Piece) {
  var typed = "{piece.unshown_count else 1}"
  var problem = ""
  live group = (assembly.path_to(work.current.nodes, :piece(piece.id)) else []).last()
  live label: Text = if selection.ids.size == 1 {
    "Count"
  } else {
    "Count of {piece.number else ""} not shown, in {@group?.name else "no group"}"
  }

  fn save() {
    count = assembly.times(@typed) else {
      @problem = times_advice
      return
    }

    problems.attempt(:set_count(piece.id, count))
  }

  // Its id may go to another tab's new piece, which mustn't join the selection.
  fn remove() {
    problems.attempt(:remove_unshown(piece.id))
    selection.select_pieces(selection.ids)
  }

  <form class="unshown" on.input={@problem = ""} on.submit={save()}>
    <label>{@label} <input inputmode="numeric" value={edit @typed}/></label>
    <button class="small">"Set count"</button>
    <button type="button" class="small" on.click={remove()}>"Remove"</button>
    <Alert problem={@problem}/>
  </form>
}
