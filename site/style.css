@import "stet/look";

@palette { color: #2f6b4f; gray: warm }

/* A drawing is on paper, in light and dark alike. */
:root {
  --paper: #fcfaf3;
  --ink: #25302b;
  --chosen: #1d5fd1;
  --row-wash: #f3efe1;
  --row-rim: #d3cbb0;
  --repeat-wash: #e0eef0;
  --repeat-rim: #9cc3c9;
  --kit-wash: #eadff6;
  --kit-rim: #9d7cc4;
  --flag-wash: #ffdcae;
  --flag-rim: #b4530a;
}

.paint { --tint: #5b9c78 }
.steel { --tint: #bfc8cc }
.rubber { --tint: #666c6e }
.plastic { --tint: #efc65b }

.part { font-family: ui-monospace, monospace; font-size: 0.95em; white-space: nowrap }
