.findings { font-size: 0.875rem; outline: none; overflow-wrap: anywhere }
ul { margin: 0; padding: 0; list-style: none }
p { margin: 0 }

li, .unnumbered { display: flex; gap: 0.65rem; margin: 0; padding: 0.55rem 1rem; border-bottom: 1px solid var(--border) }
.unnumbered { align-items: center; justify-content: space-between }
.unchecked { padding: 2.5rem 1rem; text-align: center }
.agreed { display: flex; align-items: center; justify-content: center; gap: 0.5rem; padding: 2.5rem 1rem; font-size: 1rem }

/* A click anywhere on the row shows its pieces, unless it's on the remedy. */
li, .remedy { position: relative }
li:has(.show):hover { background: var(--muted) }
.show::after { content: ""; position: absolute; inset: 0 }
.remedy { margin-top: 0.3rem }
