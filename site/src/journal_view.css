form { margin: 0; display: grid; grid-template-columns: minmax(0, 1fr) auto; align-items: start; gap: 0.5rem; max-width: none }
textarea { width: 100%; min-height: 3.75rem }

.journal { display: grid; gap: 0.75rem; padding: 0; list-style: none }
li { display: grid; grid-template-columns: 2.25rem minmax(0, 1fr); align-items: start; gap: 0.125rem 0.625rem; margin: 0 }
li > small { grid-column: 2 }
p { margin: 0; overflow-wrap: anywhere }
.dot { width: 0.5rem; height: 0.5rem; margin: 0.45rem auto; border-radius: 50%; background: var(--input) }

.message { padding: 0.5rem 0.75rem; border-radius: var(--radius); background: var(--linen) }
.message .said { font-size: 0.875rem; font-weight: 600 }
.text { white-space: pre-wrap }
