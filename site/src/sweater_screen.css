h1 { overflow-wrap: anywhere }

.facts { display: block }
.facts > div { display: flex; justify-content: space-between; gap: 1rem; padding-block: 0.4rem; border-bottom: 1px solid var(--border) }
.facts dt { margin: 0; color: var(--muted-foreground); font-weight: 400 }
.facts dd { margin: 0; color: var(--foreground); text-align: end; overflow-wrap: anywhere }
