@import "stet/look";

@palette { color: #2f6b4f; gray: warm }

/* A drawing is on paper, in light and dark alike. */
:root {
  --paper: #fcfaf3;
  --ink: #25302b;
  --chosen: #1d5fd1;
}

.paint { --tint: #5b9c78 }
.steel { --tint: #bfc8cc }
.rubber { --tint: #666c6e }
.plastic { --tint: #efc65b }
