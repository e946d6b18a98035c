.callout-form { display: flex; flex-flow: row wrap; align-items: center; gap: 0.4rem }
label { display: flex; flex: 1 1 0; align-items: center; gap: 0.6rem }
input { flex: none; width: 4rem; margin-inline-start: auto }
button { align-self: center }
.callout-form :global(p) { width: 100%; margin: 0 }
.mark { display: flex; align-items: center; gap: 0.4rem; color: var(--primary-text) }
.mark button { margin-inline-start: auto }
