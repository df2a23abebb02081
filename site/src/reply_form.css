/* Each answer is a tile, which is easier to hit than a radio button. */
.choices { display: grid; grid-template-columns: repeat(auto-fit, minmax(11rem, 1fr)); gap: 0.75rem; margin: 0; padding: 0; border: 0 }
.choices label { padding: 0.9rem 1rem; border: 2px solid var(--border); border-radius: var(--radius); font-weight: 600; cursor: pointer }
.choices label:has(:checked) { border-color: var(--primary); background: color-mix(in oklab, var(--primary) 9%, transparent) }

.alert { margin: 0 }
