.outing-cards { display: grid; gap: 1rem; padding: 0; list-style: none }
.outing-card { display: flex; gap: 1.25rem; align-items: center }

.calendar-leaf { flex: none; width: 4.25rem; overflow: hidden; border: 1px solid var(--border); border-radius: var(--radius); text-align: center }
.calendar-leaf span { display: block; background: var(--primary); color: var(--primary-foreground); font-weight: 600; text-transform: uppercase }
.calendar-leaf strong { font: 700 2rem / 1.5 var(--font-heading) }
