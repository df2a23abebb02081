.outing-cards { display: grid; gap: 1rem; padding: 0; list-style: none }
.outing-card { position: relative; display: flex; flex-wrap: wrap; gap: 0.75rem 1.25rem; align-items: center }
.outing-card:hover { border-color: var(--primary) }
.about p { margin: 0.125rem 0 0 }
.about h2 { margin: 0 }
.about { flex: 1 1 11rem; display: grid;  overflow-wrap: anywhere }

/* The title's link covers the whole card. */
h2 a { color: inherit; text-decoration: none }
h2 a::after { content: ""; position: absolute; inset: 0 }
