h1 { overflow-wrap: anywhere }

.facts { display: block }
.facts > div { display: flex; justify-content: space-between; align-items: baseline; gap: 1rem; padding-block: 0.4rem; border-bottom: 1px solid var(--border) }
.facts dt { margin: 0; color: var(--muted-foreground); font-weight: 400 }
.facts dd { margin: 0; color: var(--foreground); text-align: end; overflow-wrap: anywhere }

/* The journal comes last on a phone, and otherwise runs on under the main column. */
@media (min-width: 56rem) {
  .with-aside { grid-template-rows: auto 1fr }
  aside { grid-area: 1 / 2 / span 2 }
  .under { grid-area: 2 / 1 }
}
