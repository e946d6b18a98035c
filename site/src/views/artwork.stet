// The marks on a sheet, which the editor and the catalog page share.
import ../drawing/planter { Drawn }

pub view Guides() {
  for i, guide in planter.guides key i { <polyline class="guide" points={guide}/> }
}

pub view Facets(piece: Drawn) {
  for i, facet in piece.facets key i {
    if facet.tone.is_stroke() {
      <polyline class="tone-{facet.tone.name}" points={facet.points}/>
    } else {
      <polygon class="tone-{facet.tone.name}" points={facet.points}/>
    }
  }
}
