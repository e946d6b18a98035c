// The inspector's controls for the callout of one selected piece or kit.
import icons { Icon }
import ../rules/assembly { PartNumber }
import ../rules/callouts
import ../rules/figure { Change }
import ../state/selection
import ../state/work
import ./problems { Alert, callout_advice }

pub view CalloutForm(part: PartNumber) {
  callout = work.current.callout(part) else return
  is_typed = work.current.is_typed(part)

  // The field starts over with the selection, and follows Undo and other tabs.
  <Form
    key={(selection.items, part, callout, is_typed)}
    part={part}
    callout={callout}
    is_typed={is_typed}
  />
}

view Form(part: PartNumber, callout: Int, is_typed: Bool) {
  var text = "{callout}"
  var problem = ""

  fn apply(change: Change) {
    if problems.submit(:callout_form, change) is some(reason) { @problem = reason }
  }

  fn save() {
    typed = callouts.typed_callout(@text) else {
      @problem = callout_advice
      return
    }

    apply(:set_callout(part, typed))
  }

  <form class="callout-form" on.input={@problem = ""} on.submit={save()}>
    <label>"Callout" <input inputmode="numeric" value={edit @text}/></label>
    <button class="small">"Set callout"</button>
    <Alert problem={@problem}/>
    if is_typed {
      <p class="mark">
        <Icon name={icons.pin}/><b>"Typed"</b>
        <button type="button" class="small" on.click={apply(:release_callout(part))}>
          "Let the page choose"
        </button>
      </p>
    }
  </form>
}
