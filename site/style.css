@import "stet/look";

/* A coach's green on warm paper, with large type for older eyes. */
@palette { color: #1f6b52; gray: warm }

:root {
  --font-size: 1.125rem;
  --spacing: 4.5px;
  --radius: 0.75rem;
  --font-heading: "Iowan Old Style", "Palatino Linotype", Palatino, Georgia, serif;
}

h2 { font-family: var(--font-heading); font-size: 1.4rem }
.badge.asking { background: var(--primary); color: var(--primary-foreground) }
.sheet { max-width: 42rem }
.halves { display: grid; grid-template-columns: repeat(auto-fit, minmax(min(22rem, 100%), 1fr)); gap: 1.5rem; align-items: start }
.field-pair { display: grid; grid-template-columns: repeat(auto-fill, minmax(15rem, 1fr)); gap: 1rem }

.visitor { padding: min(8vh, 4rem) 1rem }
.dead-end { display: grid; gap: 1.5rem; justify-items: center; text-align: center }
.sign-in { width: 100%; max-width: 27rem; margin-inline: auto }
.welcome { text-align: center }
.welcome svg { width: 3.5rem; height: 3.5rem; margin-inline: auto; color: var(--primary-text) }
.signed-out { visibility: hidden }
.sign-in-again { width: 29rem; border: 0; background: none; box-shadow: none }
.sign-in-again[open] { display: grid; gap: 1rem }
.sign-in-again > .row { order: -1 }
.sign-in-again::backdrop { background: var(--background) }
