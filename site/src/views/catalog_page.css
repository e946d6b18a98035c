.desk { min-height: 100%; padding: 1rem 1rem 3rem; background: var(--muted) }
.tools, .leaf { max-width: 62rem; margin-inline: auto }
.leaf { margin-top: 1rem; padding: clamp(1rem, 4vw, 2.75rem); background: white; color: var(--ink); box-shadow: 0 2px 14px #0002 }

header { display: flex; flex-wrap: wrap; align-items: end; justify-content: space-between; padding-bottom: 0.4em; border-bottom: 3px solid #2f6b4f }
h2, p { margin: 0 }
h2 { font-size: 1.75em }
.maker { color: #2f6b4f; font-size: 0.75em; font-weight: 700; letter-spacing: 0.1em; text-transform: uppercase }
.model { font-size: 1.1em; font-weight: 650 }
.draft { padding: 0.25em 0.75em; background: var(--flag-wash); font-size: 0.85em }
footer { margin-top: 0.8em; font-size: 0.75em }

.plate { display: block; width: 100%; margin: 0.9em auto }
.inked { --tint: #f6f6f4 }

.halves { display: grid; grid-template-columns: repeat(auto-fit, minmax(min(24em, 100%), 1fr)); gap: 1.25em; align-items: start }
.halves :global(table) { font-size: 0.8125em }
.halves :global(:is(th, td)) { height: auto; padding: 0.25em 0.6em; font-size: inherit; line-height: 1.3; vertical-align: baseline }
small { display: block; color: #63418f; font-size: 0.92em }

/* Paper can't be scrolled, so a long word or figure is broken before it widens its table. */
.halves :global(.wrap) { min-width: 0; overflow-wrap: anywhere }
.quantity { width: max-content; max-width: 12ch; margin-inline-start: auto; white-space: normal; overflow-wrap: anywhere }

@media screen {
  .inked.pointed { --tint: #86b4fa }
  .halves :global(tr:has(.pointed)) { --row-background: #dbe9fe }
}

@media (max-width: 36rem) {
  .tools button { flex: auto }
}

@media print {
  .tools { display: none }
  .desk { padding: 0; background: none }
  .leaf { margin: 0; padding: 0; box-shadow: none; font-size: 8.5pt }
  .plate { width: 82% }

  /* Only the browser knows where a sheet ends. So the halves are joined into one table, which it
     runs down both columns of each sheet, with the headings at the top of each. */
  .entries { columns: 24em 2; column-gap: 1.25em }
  .halves { display: table; width: 100%; border-spacing: 0 }
  .halves > :global(*), .halves :global(table) { display: contents }
  .halves > :global(* + *) :global(thead) { display: none }
  .halves :global(:is(thead, tr)) { break-inside: avoid }

  /* Chromium only repeats the headings if the first column is four times as tall as they are. So the
     list begins on a sheet that has that much room, and a list of a few lines isn't split. */
  .entries::before { content: ""; display: block; column-span: all; height: 8em; margin-bottom: -8em; break-inside: avoid }
  .halves:not(:has(:global(tr:nth-child(4)))) { break-inside: avoid }
}
