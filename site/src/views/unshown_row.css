.unshown { display: flex; flex-flow: row wrap; align-items: center; gap: 0.4rem }
label { display: flex; flex: 1 1 0; align-items: center; gap: 0.6rem; overflow-wrap: anywhere }
input { flex: none; width: 4rem; margin-inline-start: auto }
button { align-self: center }
.unshown :global(p) { width: 100%; margin: 0 }
