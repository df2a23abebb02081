/* The steps are stops along a route. */
.steps { display: grid; margin: 0; padding: 0; list-style: none }
li { position: relative; margin: 0 0 0 0.5rem; padding: 0 0 1rem 1.5rem; border-inline-start: 2px solid var(--border); --stop: var(--muted-foreground) }
li::before { content: ""; position: absolute; top: 0; inset-inline-start: calc(-0.5rem - 1px); width: 1rem; height: 1rem; border-radius: 50%; background: var(--stop) }
h3 { position: relative; top: -0.25rem; margin: 0; font-size: 1.125rem; line-height: 1.5rem }
p { margin: 0; color: var(--muted-foreground); overflow-wrap: anywhere }
strong { color: var(--foreground) }

.round { --stop: #d9822b }
.round h3 { font-weight: 400 }
.outcome { padding-bottom: 0; border-color: transparent; --stop: var(--primary) }
.nobody { --stop: var(--destructive) }
