.bench { display: grid; grid-template: minmax(0, 1fr) / minmax(0, 1fr) 25rem; height: 100% }
aside { border-inline-start: 1px solid var(--border); background: var(--card) }
