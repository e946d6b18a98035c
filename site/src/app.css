.top { display: flex; align-items: center; gap: 0 2rem; padding-inline: 1rem; border-bottom: 1px solid var(--border); background: var(--card) }
h1 { display: flex; align-items: center; gap: 0.5rem; margin: 0; font-size: 1.05rem; color: var(--primary-text); white-space: nowrap }
.screens { min-height: 3rem; border: 0; box-shadow: none }
.screen { margin: 0; padding: 0 }

@media screen {
  .app { display: grid; grid-template: auto auto minmax(0, 1fr) / minmax(0, 1fr); height: 100dvh }
  main { grid-row: 3 }
  .screen { position: relative; height: 100%; overflow: auto }
}

@media print {
  .top { display: none }
}

@media (max-width: 44rem) {
  .top { flex-wrap: wrap; column-gap: 0; padding-top: 0.25rem }
  .screens { order: 1; width: 100%; min-height: 0 }
}
