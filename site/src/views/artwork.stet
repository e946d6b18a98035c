// The marks on a sheet, which the editor and the catalog page share.
import ../drawing/dot
import ../drawing/halo { Halo, rim_width }
import ../drawing/overlay { Balloon }
import ../drawing/planter { Drawn }
import ../drawing/tag { Tag }
import ../rules/assembly { Rows }
import ../rules/balloons { Spot, radius }

pub view Guides() {
  for i, guide in planter.guides key i { <polyline class="guide" points={guide}/> }
}

pub view Facets(piece: Drawn) {
  for i, facet in piece.facets key i {
    if facet.tone.is_stroke() {
      <polyline class="tone-{facet.tone.name}" points={facet.points}/>
    } else {
      <polygon class="tone-{facet.tone.name}" points={facet.points}/>
    }
  }
}

pub view Halos(halos: List<Halo>) {
  for halo in halos {
    <g
      class="halo"
      class.kit={halo.group.kind is :kit(_)}
      class.repeat={halo.group.kind is :repeated(_)}
    >
      <path class="rim" d={halo.path} stroke-width={2.0 * (halo.reach + rim_width)}/>
      <path d={halo.path} stroke-width={2.0 * halo.reach}/>
    </g>
  }
}

pub view TagLabel(tag: Tag, rows: Rows, ...g) {
  (corner, size) = (tag.box.top_left(), tag.box.half_size * 2.0)
  <g class="tag" class.repeat={tag.group.kind != :every_row} role="presentation" ...>
    <rect x={corner.x} y={corner.y} width={size.x} height={size.y} rx="10"/>
    <text x={tag.box.center.x} y={tag.box.center.y}>{tag.group.kind.label(rows)}</text>
  </g>
}

pub view Leader(balloon: Balloon, is_lit: Bool = false) {
  <g class="leader" class.lit={is_lit}>
    <line x1={balloon.center.x} y1={balloon.center.y} x2={balloon.tip.x} y2={balloon.tip.y}/>
    <circle cx={balloon.tip.x} cy={balloon.tip.y} r={dot.ink_radius} stroke-width={dot.edge_width}/>
  </g>
}

// A kit's balloon is square.
pub view Bubble(balloon: Balloon, is_lit: Bool = false, is_flagged: Bool = false, ...g) {
  <g class="balloon" class.lit={is_lit} class.flagged={is_flagged} role="presentation" ...>
    Spot { x, y } = balloon.center
    if balloon.item is :group(_) {
      <rect x={x - radius} y={y - radius} width={2 * radius} height={2 * radius} rx="5"/>
    } else {
      <circle cx={x} cy={y} r={radius}/>
    }
    <text x={x} y={y} class.long={balloon.callout > 99}>"{balloon.callout}"</text>
  </g>
}
