// The form that makes the selection a group, or changes a group.
import widgets/dialog { Dialog }
import ../rules/assembly { Group, Kind }
import ../rules/figure { Change, Figure }
import ../state/selection
import ../state/work
import ./cursor
import ./part_field { PartField }
import ./problems { Alert, number_advice, times_advice }

pub table Choice | label: Str               | hint: Str {
  every_row      | "Repeated for every row" | "The machine has one of these for each row."
  repeated       | "Repeated several times" | "It's drawn once, but is used on both sides, say."
  kit            | "A kit"                  | "Its pieces are sold together, under the kit's own number."
}

// What the form was opened for. The selection won't do, since another tab can take its group away
// and give the id to a new one.
type Subject = piece(Int) | pieces(List<Int>) | around(Group) | group(Group)

data GroupDraft {
  subject: Subject,
  choice: Choice,
  name: Text = "",
  times: Text = "2",
  number: Text = "",
}

var is_open = false
var draft = GroupDraft { subject: :pieces([]), choice: :kit }
var opened_on: Figure? = none
var problem = ""

pub fn open_new(choice: Choice) {
  // A kit that holds one piece has the same ids as that piece, so they don't say which was chosen.
  subject: Subject = if selection.group is some(group) {
    :around(group)
  } else if selection.ids is [id] {
    :piece(id)
  } else {
    :pieces(selection.ids)
  }

  open(GroupDraft { subject, choice })
}

pub fn open_existing(group: Group) {
  named = GroupDraft { subject: :group(group), choice: :every_row, name: group.name }
  open(match group.kind {
    :every_row => named
    :repeated(times) => GroupDraft { ..named, choice: :repeated, times: "{times}" }
    :kit(number) => GroupDraft { ..named, choice: :kit, number }
  })
}

fn open(start: GroupDraft) {
  @draft = start
  @opened_on = work.current
  @problem = ""
  @is_open = true
  cursor.put_in(if start.choice == :every_row { "group-name" } else { "group-detail" })
}

fn typed_kind() -> Kind? {
  match @draft.choice {
    :every_row => :every_row
    :repeated => :repeated(try assembly.times(@draft.times))
    :kit => :kit(try assembly.part_number(@draft.number))
  }
}

fn name_for(kind: Kind) -> Text {
  if not @draft.name.is_blank() { return @draft.name.trim() }
  match kind {
    :every_row => "Row unit"
    :repeated(_) => "Repeated set"
    :kit(number) => if work.description(number).is_empty() {
      "Kit"
    } else {
      work.description(number)
    }
  }
}

fn change_for(kind: Kind) -> Change {
  name = name_for(kind)
  match @draft.subject {
    :piece(id) if kind is :repeated(times) => :repeat_piece(id, name, times)
    :piece(id) => :add_group([id], name, kind)
    :pieces(ids) => :add_group(ids, name, kind)
    :around(selected) => :enclose_group(selected.id, name, kind)
    :group(opened) => :edit_group(opened.id, name, kind)
  }
}

fn save() {
  kind = typed_kind() else {
    @problem = if @draft.choice == :kit { number_advice } else { times_advice }
    return
  }

  id = if @draft.subject is :group(opened) { opened.id } else { work.current.unused_group_id() }
  if problems.submit(:dialog, change_for(kind), seen: @opened_on) is some(reason) {
    @problem = reason
    return
  }

  selection.select(:group(id))
  @is_open = false
}

pub view GroupDialog() {
  live title: Text = match @draft.subject {
    :piece(_) => "Group 1 piece"
    :pieces(ids) => "Group {ids.size.with_noun("piece", "pieces")}"
    :around(selected) => "Group {selected.piece_ids().size.with_noun("piece", "pieces")}"
    :group(_) => "Change the group"
  }

  if not @is_open { return }
  <Dialog aria-label={@title} on.close={@is_open = false}>
    <form on.input={@problem = ""} on.submit={save()}>
      <h2>{@title}</h2>
      <Choices/>
      <Details/>
      <Alert problem={@problem}/>
      <footer>
        <button type="button" on.click={@is_open = false}>"Cancel"</button>
        <button class="primary">"Save the group"</button>
      </footer>
    </form>
  </Dialog>
}

view Choices() {
  <fieldset>
    <legend class="sr-only">"Kind of group"</legend>
    for choice in Choice.all {
      <label>
        <input
          type="radio"
          name="kind"
          checked={@draft.choice == choice}
          on.change={@draft.choice = choice}
        />
        {choice.label}
      </label>
    }
    <small class="muted">{@draft.choice.hint}</small>
  </fieldset>
}

view Details() {
  match @draft.choice {
    :every_row => {}
    :repeated => <label>
      "How many times" <input id="group-detail" inputmode="numeric" value={edit @draft.times}/>
    </label>
    :kit => <div class="stack" style.gap="0.35rem">
      <label for="group-detail">"Kit's part number"</label>
      <PartField id="group-detail" text={edit @draft.number} name="kit"/>
    </div>
  }
  <label>"Name (optional)" <input id="group-name" maxlength="60" value={edit @draft.name}/></label>
}
