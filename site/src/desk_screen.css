.waiting-list ol { columns: 18rem; margin-bottom: 0; padding: 0; list-style: none }
.waiting-list li { margin: 0; padding-block: 0.125rem; break-inside: avoid; overflow-wrap: anywhere }
