.board { display: grid; grid-template: auto minmax(0, 1fr) / minmax(0, 1fr) }
header { align-items: center; padding: 0.5rem 1rem; border-bottom: 1px solid var(--border); font-size: 0.875rem }
progress { width: 6rem }
.paper { background: var(--paper) }

#sheet { margin: auto; user-select: none }
.pickable { cursor: pointer }
.target { fill: transparent; stroke: transparent; stroke-width: 8; stroke-linejoin: round }

.piece { outline: none }
.piece.blank { --tint: white; --edge: #c2610c }
.piece:hover { --edge: var(--chosen) }
.piece:is(:hover, :focus-visible) .target { stroke: #1d5fd133 }
.piece:focus-visible .target { stroke: var(--chosen) }
.piece[aria-pressed="true"] { --tint: #86b4fa; --edge: #123f8f }
.rows { display: flex; align-items: center; gap: 0.5rem; margin-inline-start: 0.75rem }

@media (max-width: 48rem) {
  .add { order: 1; width: 100% }
}

@media (max-width: 36rem) {
  progress, .tally { display: none }
  header { justify-content: space-between }
  header .end { margin-inline-start: 0 }
}
