.calendar-leaf { flex: none; width: 4.25rem; overflow: hidden; border: 1px solid var(--border); border-radius: var(--radius); background: var(--card); text-align: center }
.calendar-leaf span { display: block; background: var(--primary); color: var(--primary-foreground); font-weight: 600; text-transform: uppercase }
.calendar-leaf strong { font: 700 2rem / 1.5 var(--font-heading) }

.outing-header { display: flex; flex-wrap: nowrap; gap: 1.25rem; align-items: center; justify-content: start }
.outing-header h1 { overflow-wrap: anywhere }
.facts { display: flex; flex-wrap: wrap; gap: 0.25rem 1.5rem; margin-top: 0.375rem; color: var(--muted-foreground) }
.facts span { display: flex; gap: 0.4rem; align-items: center; overflow-wrap: anywhere }

.figures { display: flex; flex-wrap: wrap; gap: 1rem 3rem; align-items: center; justify-content: center }
.figures .stats { flex: 1 1 26rem; display: flex; flex-wrap: wrap; gap: 1rem }
.figures .stats > div { flex: 1 1 auto }

.outing-tabs { display: flex; gap: 1.5rem; border-bottom: 1px solid var(--border) }
.outing-tabs a { margin-bottom: -1px; padding: 0.5rem 0.125rem; border-bottom: 3px solid transparent; border-radius: 0; color: var(--muted-foreground); font-weight: 600; text-decoration: none }
.outing-tabs a[aria-current] { border-color: var(--primary); color: var(--foreground) }

.banner p { margin-top: 0.125rem }
