// The drawing, as the author works on it.
import icons { Icon }
import extra/zoomable { Zoomable }
import ../drawing/geometry
import ../drawing/planter { Drawn }
import ../rules/assembly { Item }
import ../rules/balloons { sheet_height, sheet_width }
import ../state/selection
import ../state/work
import ./artwork
import ./backdrop { Backdrop }
import ./problems
import ./unshown_dialog

fn pick(item: Item, event: PointerEvent) {
  selection.select(item, adds: selection.is_adding(event))
}

pub view Board() {
  var zoom = zoomable.Zoom.new()
  live numbered = work.drawn.count(piece => piece.number is not none)

  <section id="board" class="board" aria-label="Drawing board">
    <header class="row">
      <progress aria-label="Pieces numbered" value={@numbered} max={work.drawn.size}></progress>
      <span class="tally">"{@numbered} of {work.drawn.size} pieces numbered"</span>
      <button class="small add" on.click={unshown_dialog.open("")}>
        <Icon name={icons.plus}/>"Add a part not shown"
      </button>
      <label class="end">
        <input
          type="checkbox"
          role="switch"
          checked={selection.selects_several}
          on.change={selection.set_selects_several(checked)}
        />
        "Select several"
      </label>
      <RowsField/>
    </header>
    <div class="paper light">
      <Zoomable label="Exploded view of the planter" fills wheel_zooms most={5.0} zoom={edit @zoom}>
        <Sheet is_zoomed={@zoom.scale > 1.0}/>
      </Zoomable>
    </div>
  </section>
}

view RowsField() {
  <label class="rows">
    "Rows"
    <select value={work.current.rows} on.change={problems.attempt(:set_rows(value))}>
      for rows in 1..=assembly.max_rows { <option value={rows}>"{rows}"</option> }
    </select>
  </label>
}

view Sheet(is_zoomed: Bool) {
  <svg id="sheet" viewBox="0 0 {sheet_width} {sheet_height}" role="group" aria-label="Pieces">
    <Backdrop is_zoomed={is_zoomed}><Marks/></Backdrop>
  </svg>
}

view Marks() {
  <artwork.Halos halos={work.halos}/>
  <artwork.Guides/>
  for drawn in planter.pieces { <Piece drawn={drawn}/> }
  for i, balloon in work.balloons key i {
    <artwork.Leader balloon={balloon} is_lit={selection.has(balloon.item)}/>
  }
  for i, balloon in work.balloons key i {
    <artwork.Bubble
      class="pickable"
      balloon={balloon}
      is_lit={selection.has(balloon.item)}
      is_flagged={work.is_disputed(balloon.part)}
      data-tip="{balloon.part} {work.description(balloon.part)}"
      on.click={pick(balloon.item, event)}
    />
  }
  for tag in work.tags {
    <artwork.TagLabel
      class="pickable"
      tag={tag}
      rows={work.current.rows}
      data-tip={tag.group.name}
      on.click={pick(:group(tag.id), event)}
    />
  }
}

view Piece(drawn: Drawn) {
  live number = work.drawn[drawn.id].number
  live label = if @number is some(part) {
    "{drawn.shape.title}, {part}"
  } else {
    "{drawn.shape.title}, no number"
  }

  <g
    id="piece-{drawn.id}"
    class="piece pickable {drawn.shape.material.name}"
    class.blank={@number is none}
    role="button"
    tabindex="0"
    aria-label={@label}
    aria-pressed={selection.ids.has(drawn.id)}
    on.click={pick(:piece(drawn.id), event)}
    on.keydown={
      if event.key is not ("Enter" | " ") { return }
      event.prevent_default()
      selection.select(:piece(drawn.id), adds: selection.selects_several or event.shift)
    }
  >
    // This makes a thin piece, such as a U-bolt, as easy to hit as a solid one.
    <polygon class="target" points={geometry.svg_points(drawn.outline)}/>
    <artwork.Facets piece={drawn}/>
  </g>
}
