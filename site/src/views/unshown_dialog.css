.total { display: flex; flex-wrap: wrap; gap: 0 0.4em; padding: 0.6rem 0.7rem; border-radius: var(--radius); background: var(--muted); overflow-wrap: anywhere }
.total p { margin: 0 }

/* A group's label can be far wider than the form. */
select { width: 100%; min-width: 0 }
