ol { margin: 0.5rem 0 0; padding: 0; list-style: none }
li, .total { display: flex; gap: 1rem; align-items: center; margin: 0; padding: 0.5rem 0; border-top: 1px solid var(--border); break-inside: avoid }
.tick-box { display: none; flex: none; width: 1.2rem; height: 1.2rem; border: 2px solid var(--muted-foreground); border-radius: 0.25rem }
.share { margin-inline-start: auto; font-variant-numeric: tabular-nums }
.total { border-top: 2px solid var(--foreground); font-weight: 700 }

@media print {
  .screen-only { display: none }
  .tick-box { display: block }
}
