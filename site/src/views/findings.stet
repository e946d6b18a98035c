// The list of disagreements, each of which leads to its pieces on the drawing.
import icons { Icon }
import ../rules/assembly { PartNumber }
import ../rules/reconcile { Disagreement }
import ../rules/wording
import ../state/selection
import ../state/work
import ./part_facts { Callout }
import ./problems
import ./unshown_dialog

pub view Findings() {
  <div class="findings" tabindex="-1">
    if not work.unnumbered.is_empty() {
      <p class="unnumbered">
        <span>"{work.unnumbered.size.with_noun("piece has", "pieces have")} no part number."</span>
        <button class="small" on.click={selection.select_next_unnumbered()}>
          "Select the next"
        </button>
      </p>
    } else if work.has_list and work.disagreements.is_empty() {
      <p class="agreed success">
        <Icon name={icons.circle_check}/>"The drawing and the parts list agree."
      </p>
    }
    if not work.has_list {
      <p class="unchecked muted">"Nothing is compared until the list is corrected."</p>
    }
    <ul>
      for found in work.disagreements key (found.part, wording.explain(found.difference)) {
        <Finding found={found}/>
      }
    </ul>
  </div>
}

// On a phone, the drawing is above the list and may be out of sight.
fn show(part: PartNumber) {
  selection.select_part(part)
  Window.scroll_into_view("board")
}

view Finding(found: Disagreement) {
  <li>
    <Callout part={found.part}/>
    <div>
      if found.difference is :not_pictured(_) {
        <div><Title part={found.part}/></div>
      } else {
        <button class="plain show" on.click={show(found.part)}>
          <Title part={found.part}/>
        </button>
      }
      <p class="muted">{wording.explain(found.difference)}</p>
      if found.difference is :not_pictured(_) {
        <button
          class="small remedy"
          aria-label="Add as not shown: {found.part}"
          on.click={unshown_dialog.open(found.part)}
        >
          "Add as not shown"
        </button>
      } else {
        <Remedy found={found}/>
      }
    </div>
  </li>
}

view Title(part: PartNumber) {
  <span class="title"><b class="part">{part}</b>" {work.description(part)}"</span>
}

view Remedy(found: Disagreement) {
  live ids = work.pieces_numbered(found.part)

  if found.difference is not :not_listed(_) or @ids.is_empty() { return }

  meant = reconcile.likely_meant(found.part, work.disagreements) else return

  <button class="small remedy" on.click={problems.attempt(:set_number(@ids, meant))}>
    "Change it to {meant}"
  </button>
}
