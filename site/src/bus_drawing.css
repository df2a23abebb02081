.bus { display: grid; gap: 0.25rem; justify-items: center; margin: 0; min-width: 0 }
svg { height: 6.5rem; max-width: 100% }
figcaption { color: var(--muted-foreground) }

.wheel { fill: var(--muted-foreground) }
.body { fill: var(--card); stroke: var(--primary); stroke-width: 2 }
.windshield { fill: color-mix(in oklab, var(--primary) 25%, var(--card)) }
.seat { fill: var(--muted); stroke: var(--border) }
.taken { fill: var(--primary); stroke: none }
