// The inspector's controls for which group the selection is in.
import icons { Icon }
import widgets/menus
import ../destinations { Destination, no_group }
import ../rules/assembly { Group }
import ../rules/regroup
import ../state/selection
import ../state/work
import ./group_dialog
import ./problems

// The groups that the whole selection is within, outermost first.
live enclosing: List<Group> =
  common_path(selection.items.map(item => assembly.path_to(work.current.nodes, item) else []))

// A group can't go into itself, or into one of its own members.
live choices: List<Destination> = {
  within = if selection.group is some(group) { assembly.groups([:group(group)]) } else { [] }
  work.destinations.filter(other => not within.has(other.group))
}

fn common_path(paths: List<List<Group>>) -> List<Group> {
  first = paths.first() else return []
  first.filter(group => paths.all(path => path.any(other => other.id == group.id)))
}

fn move_into(group: Int?) {
  items = match selection.items {
    [only] => [only]
    else => regroup.covering(work.current.nodes, selection.ids, group)
  }

  problems.attempt(:move(items, group, none))
}

pub view Breadcrumbs() {
  <nav class="breadcrumbs muted" aria-label="Groups around the selection">
    "Planter"
    for group in @enclosing key group.id {
      " › "
      <button class="link" on.click={selection.select(:group(group.id))}>{group.name}</button>
    }
  </nav>
}

pub view GroupButtons() {
  <div class="row" style.gap="0.35rem" role="group" aria-label="Group the selection">
    <button class="small" on.click={group_dialog.open_new(:every_row)}>
      <Icon name={icons.columns_3}/>"Every row"
    </button>
    <button class="small" on.click={group_dialog.open_new(:repeated)}>
      <Icon name={icons.repeat}/>"Repeat"
    </button>
    <button class="small" on.click={group_dialog.open_new(:kit)}>
      <Icon name={icons.package}/>"Kit"
    </button>
    <menus.Menu class="small" disabled={work.destinations.is_empty()}>
      view label() { "Move to" }
      <menus.MenuItem on.click={move_into(none)}>{no_group}</menus.MenuItem>
      for choice in @choices key choice.group.id {
        <menus.MenuItem style.white-space="normal" on.click={move_into(choice.group.id)}>
          {choice.label}
        </menus.MenuItem>
      }
    </menus.Menu>
  </div>
}
