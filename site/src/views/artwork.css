/* Whoever draws a piece sets its --tint, and its faces are shades of that. */
polygon, polyline { stroke: var(--edge, var(--ink)); stroke-width: 1.1; stroke-linejoin: round; stroke-linecap: round }
polyline { fill: none }

.tone-light { fill: color-mix(in oklab, var(--tint), white 34%) }
.tone-middle { fill: var(--tint) }
.tone-dark { fill: color-mix(in oklab, var(--tint), black 14%) }
.tone-hole { fill: color-mix(in oklab, var(--tint), var(--edge, var(--ink)) 72%); stroke-width: 0.7 }
.tone-line { stroke-width: 0.8 }
/* This is the thickest line, which `dot_clearance` in drawing/dot allows for. */
.tone-wire_edge { stroke-width: 6.5 }
.tone-wire { stroke: var(--tint); stroke-width: 4.2 }

.guide { stroke: #a9a594; stroke-width: 0.9; stroke-dasharray: 12 4 2 4; stroke-linecap: butt }

.halo, .tag { --wash: var(--row-wash); --rim: var(--row-rim); --words: #6b6140 }
.repeat { --wash: var(--repeat-wash); --rim: var(--repeat-rim); --words: #24626c }
.kit { --wash: var(--kit-wash); --rim: var(--kit-rim) }

.halo path { fill: var(--wash); stroke: var(--wash); stroke-linejoin: round }
.halo .rim { stroke: var(--rim) }

text { text-anchor: middle; dominant-baseline: central; font-weight: 650 }

.tag rect { fill: white; stroke: var(--rim) }
.tag text { fill: var(--words); font-size: 14px }

.leader, .halo, .guide { pointer-events: none }
.leader line { stroke: var(--ink); stroke-width: 0.8; opacity: 0.6 }
.leader circle { fill: var(--ink); stroke: white }
.leader.lit line { stroke: var(--chosen); stroke-width: 2; opacity: 1 }

/* No outline may be over 2 wide, since `outline_reach` in rules/balloons allows for half of that. */
.balloon :is(circle, rect) { fill: white; stroke: var(--ink); stroke-width: 1.4 }
.balloon rect { fill: var(--kit-wash) }
.balloon text { fill: var(--ink); font-size: 17px }
.balloon text.long { font-size: 12.5px }
.balloon.flagged :is(circle, rect) { fill: var(--flag-wash); stroke: var(--flag-rim); stroke-width: 2 }
.balloon.lit :is(circle, rect) { fill: var(--chosen); stroke: var(--chosen) }
.balloon.lit text { fill: white }
