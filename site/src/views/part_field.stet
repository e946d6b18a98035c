import widgets/combobox { Combobox }
import ../rules/assembly { PartNumber }
import ../rules/suggestions
import ../state/work

// A field for a part number, which searches engineering's list. `name` says what's being numbered.
pub view PartField(id: HtmlName, edit text: Text, name: Str, on.pick: PartNumber) {
  <Combobox
    id={id}
    placeholder="Type a number, or search by name"
    text={@text}
    options={suggestions.matching(work.list, @text, name)}
    mode={:auto_highlight}
    no_options={if work.has_list { "Not in engineering's list" } else { "No list to search" }}
    on.input={@text = value}
    on.pick={
      @text = value
      on.pick(value)
    }
  >
    view row(part) {
      <span><b class="part">{part}</b>" {work.description(part)}"</span>
    }
  </Combobox>
}
