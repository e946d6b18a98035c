/* Whoever draws a piece sets its --tint, and its faces are shades of that. */
polygon, polyline { stroke: var(--edge, var(--ink)); stroke-width: 1.1; stroke-linejoin: round; stroke-linecap: round }
polyline { fill: none }

.tone-light { fill: color-mix(in oklab, var(--tint), white 34%) }
.tone-middle { fill: var(--tint) }
.tone-dark { fill: color-mix(in oklab, var(--tint), black 14%) }
.tone-hole { fill: color-mix(in oklab, var(--tint), var(--edge, var(--ink)) 72%); stroke-width: 0.7 }
.tone-line { stroke-width: 0.8 }
.tone-wire_edge { stroke-width: 6.5 }
.tone-wire { stroke: var(--tint); stroke-width: 4.2 }

.guide { stroke: #a9a594; stroke-width: 0.9; stroke-dasharray: 12 4 2 4; stroke-linecap: butt }
