import extra/panes { Pane, Panes }
import widgets/tabs
import ../state/work
import ./board { Board }
import ./findings { Findings }
import ./inspector { Inspector }
import ./outline { Outline }

type SideList = disagreements | groups

var shown = SideList.disagreements

// The inspector keeps its height, so that the list below doesn't jump when a row is clicked.
const side_panes = [
  Pane { label: "Selection", size: 410, least: 120 },
  Pane { label: "Lists", least: 120 },
]

pub view Workbench() {
  <div class="bench">
    <Board/>
    <aside>
      <Panes panes={side_panes} is_stacked>
        view pane(index) {
          if index == 0 { <Inspector/> } else { <Lists/> }
        }
      </Panes>
    </aside>
  </div>
}

view Lists() {
  <div class="lists">
    <tabs.Tabs
      id="lists"
      aria-label="Lists"
      items={SideList.all}
      selected={@shown}
      on.select={@shown = value}
    >
      view label(list) {
        match list {
          :disagreements if not work.has_list => "Disagreements"
          :disagreements => "Disagreements ({work.disagreements.size})"
          :groups => "Groups"
        }
      }
    </tabs.Tabs>
    <tabs.Panel id="lists" class="scrolls">
      match @shown {
        :disagreements => <Findings/>
        :groups => <Outline/>
      }
    </tabs.Panel>
  </div>
}
