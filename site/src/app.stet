import ./drawing/planter
import ./rules/balloons { sheet_height, sheet_width }
import ./views/artwork

view Page() {
  <svg viewBox="0 0 {sheet_width} {sheet_height}" role="group" aria-label="Exploded view">
    <artwork.Guides/>
    for piece in planter.pieces {
      <g class="piece {piece.shape.material.name}">
        <artwork.Facets piece={piece}/>
      </g>
    }
  </svg>
}
