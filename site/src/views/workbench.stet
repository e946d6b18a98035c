import extra/panes { Pane, Panes }
import ./board { Board }
import ./findings { Findings }
import ./inspector { Inspector }

// The inspector keeps its height, so that the list below doesn't jump when a row is clicked.
const side_panes = [
  Pane { label: "Selection", size: 330, least: 120 },
  Pane { label: "Lists", least: 120 },
]

pub view Workbench() {
  <div class="bench">
    <Board/>
    <aside>
      <Panes panes={side_panes} is_stacked>
        view pane(index) {
          if index == 0 { <Inspector/> } else { <Findings/> }
        }
      </Panes>
    </aside>
  </div>
}
