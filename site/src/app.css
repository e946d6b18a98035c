.app { display: grid; grid-template: auto minmax(0, 1fr) / minmax(0, 1fr); height: 100dvh }
.top { display: flex; align-items: center; gap: 0.4rem 1.5rem; padding: 0.5rem 1rem; border-bottom: 1px solid var(--border) }
h1 { display: flex; align-items: center; gap: 0.5rem; margin: 0; font-size: 1.05rem; color: var(--primary-text); white-space: nowrap }
