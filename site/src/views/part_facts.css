.callout {
  display: inline-grid;
  flex: none;
  place-items: center;
  width: 1.75rem;
  height: 1.75rem;
  border: 1.5px solid var(--ink);
  border-radius: 50%;
  background: white;
  color: var(--ink);
  font-size: 0.8125rem;
  font-weight: 650;
}
.long { font-size: 0.625rem }
.square { border-radius: 0.3rem; background: var(--kit-wash) }
.missing { border: 1.5px dashed var(--muted-foreground); background: none }

.facts { display: flex; gap: 0.65rem; padding: 0.6rem 0.7rem; border-radius: var(--radius); background: var(--muted); overflow-wrap: anywhere }
p { margin: 0 }
