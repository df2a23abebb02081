.decision { display: flex; flex-wrap: wrap; gap: 1rem 1.5rem; align-items: center }
.decision > :global(.banner) { flex: 1 1 22rem }
