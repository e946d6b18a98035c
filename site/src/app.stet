import ./drawing/overlay
import ./drawing/planter
import ./rules/balloons { sheet_height, sheet_width }
import ./sample
import ./views/artwork

live work = sample.half_done()
live placed = overlay.balloons_for(@work)
live halos = overlay.halos(@work)

view Page() {
  <svg viewBox="0 0 {sheet_width} {sheet_height}" role="group" aria-label="Exploded view">
    <artwork.Halos halos={@halos}/>
    <artwork.Guides/>
    for piece in planter.pieces {
      <g class="piece {piece.shape.material.name}"><artwork.Facets piece={piece}/></g>
    }
    for i, balloon in @placed key i { <artwork.Leader balloon={balloon}/> }
    for i, balloon in @placed key i { <artwork.Bubble balloon={balloon}/> }
    for halo in @halos {
      <artwork.Tag halo={halo} rows={@work.rows}/>
    }
  </svg>
}
