.bench { display: grid; grid-template: minmax(0, 1fr) / minmax(0, 1fr) 25rem; height: 100% }
aside { border-inline-start: 1px solid var(--border); background: var(--card) }

.lists { display: grid; grid-template: auto minmax(0, 1fr) / minmax(0, 1fr); height: 100% }
.lists :global([role="tablist"]) { padding-inline: 1rem }
.scrolls { margin: 0; padding: 0; overflow: auto }

@media (max-width: 56rem) {
  .bench { grid-template: calc(71vw + 8.5rem) 48rem / minmax(0, 1fr); height: auto }
  aside { border-inline-start: 0; border-top: 1px solid var(--border) }
}

/* The board's header has a second row here. */
@media (max-width: 48rem) {
  .bench { grid-template-rows: calc(71vw + 11rem) 48rem }
}
