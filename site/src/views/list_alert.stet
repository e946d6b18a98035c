// Says on every screen why a saved job's list can't be used, and leads to correcting it.
import ../state/work
import ./list_dialog { ListDialog }

pub view ListAlert() {
  var is_correcting = false

  if work.list_problem is some(problem) {
    <div class="list-alert light">
      <p role="alert"><b>"Engineering's list can't be used."</b>" {problem}"</p>
      <button class="small" on.click={@is_correcting = true}>"Correct the list"</button>
    </div>
  }
  if @is_correcting { <ListDialog on.close={@is_correcting = false}/> }
}
