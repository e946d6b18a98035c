.marquee { fill: var(--chosen); fill-opacity: 0.08; stroke: var(--chosen); stroke-dasharray: 6 4; pointer-events: none }
