// The form that adds a part that the drawing doesn't show.
import big { Integer }
import widgets/dialog { Dialog }
import ../destinations { no_group }
import ../rules/assembly
import ../rules/figure { Change, Figure }
import ../rules/quantity { quantity }
import ../state/selection
import ../state/work
import ./cursor
import ./part_facts { Listed }
import ./part_field { PartField }
import ./problems { Alert, number_advice, times_advice }

// `chosen_on` is the figure that the group was chosen from.
data UnshownDraft {
  number: Text = "",
  count: Text = "1",
  group: Int? = none,
  chosen_on: Figure? = none,
}

var is_open = false
var draft = UnshownDraft {}
var problem = ""

live part = assembly.part_number(@draft.number)

live change: Change? = if @part is some(number) and assembly.times(@draft.count) is some(count) {
  :add_unshown(number, count, @draft.group)
} else {
  none
}

pub fn open(number: Str) {
  @draft = UnshownDraft { number }
  @problem = ""
  @is_open = true
  cursor.put_in(if number.is_empty() { "unshown-number" } else { "unshown-count" })
}

// Tries the change on a copy, so it's none for one that would be refused.
fn total_if_saved() -> Integer? {
  var trial = copy work.current
  trial.apply(try @change, seen: @draft.chosen_on) catch _ { return none }
  quantity(trial.nodes, try @part, trial.rows)
}

fn save() {
  typed = @change else {
    @problem = if @part is none { number_advice } else { times_advice }
    return
  }

  if problems.submit(:dialog, typed, seen: @draft.chosen_on) is some(reason) {
    @problem = reason
    return
  }

  // It goes last in its group.
  around = if @draft.group is some(id) { work.current.group(id) } else { none }
  if (around?.members else work.current.nodes).last() is some(added) {
    selection.select(added.item())
  }

  @is_open = false
}

pub view UnshownDialog() {
  if not @is_open { return }
  <Dialog aria-label="New part not shown" on.close={@is_open = false}>
    <form on.input={@problem = ""} on.submit={save()}>
      <h2>"New part not shown"</h2>
      <div class="stack" style.gap="0.35rem">
        <label for="unshown-number">"Part number"</label>
        <PartField id="unshown-number" text={edit @draft.number} name="" on.pick={@problem = ""}/>
      </div>
      <label>
        "Count in one copy of its group"
        <input id="unshown-count" inputmode="numeric" value={edit @draft.count}/>
      </label>
      <GroupField/>
      <Total/>
      <Alert problem={@problem}/>
      <footer>
        <button type="button" on.click={@is_open = false}>"Cancel"</button>
        <button class="primary">"Save the part"</button>
      </footer>
    </form>
  </Dialog>
}

view GroupField() {
  live chosen: Text = @draft.group.map(id => "{id}") else ""

  fn choose(id: Str) {
    @draft.group = work.destinations.first_where(it => "{it.group.id}" == id)?.group.id
    @draft.chosen_on = work.current
  }

  <label>
    "Group"
    <select value={@chosen} on.change={choose(value)}>
      <option value="">{no_group}</option>
      for choice in work.destinations key choice.group.id {
        <option value="{choice.group.id}">{choice.label}</option>
      }
    </select>
  </label>
}

view Total() {
  live total = total_if_saved()

  <div class="total" role="status">
    if @part is some(part) and @total is some(total) {
      <p>"The total of {part} would be "<b>"{total}"</b>"."</p>
      <Listed part={part} pictured={total}/>
    } else {
      <p class="muted">"The part's total for the machine will be here."</p>
    }
  </div>
}
