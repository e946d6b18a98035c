.inspector { --gap: 0.65rem; padding: 0.85rem 1rem; font-size: 0.875rem; outline: none }
header { display: flex; align-items: center; gap: 0.4rem }
h2 { flex: 1; margin: 0; font-size: 1.1rem; overflow-wrap: anywhere }

form { display: grid; gap: 0.35rem }
.entry { display: flex; gap: 0.4rem }
.entry :global(input) { flex: 1; min-width: 0 }
.guess { justify-content: start; border-style: dashed; white-space: normal; text-align: start }

.legend { display: grid; gap: 0.55rem; margin: 0.3rem 0 0; padding: 0; list-style: none }
.legend li { display: flex; align-items: center; gap: 0.65rem; margin: 0 }
.swatch { width: 1.9rem; height: 1.2rem; border: 1px solid; border-radius: 0.6rem }
.blank { background: white; border-color: #c2610c }
.flagged { background: var(--flag-wash); border-color: var(--flag-rim) }
.every-row { background: var(--row-wash); border-color: var(--row-rim) }
.repeat { background: var(--repeat-wash); border-color: var(--repeat-rim) }
.kit { background: var(--kit-wash); border-color: var(--kit-rim) }

.inspector :global(.breadcrumbs) { margin-top: -0.55rem; font-size: 0.8125rem }
