.tape { position: relative; height: 6.25rem; font-size: 0.875rem; direction: ltr }
.band { position: absolute; inset: 2rem 0; overflow: hidden; border-radius: 3px; background: #f0d78c; color: #4a3b12 }

.tick { position: absolute; top: 0; height: 0.5rem; border-left: 1px solid }
.tick.long { height: 0.9rem }
.tick span { position: absolute; top: 0.9rem; translate: -50%; font-size: 0.75rem }

.mark { position: absolute; height: 2.75rem; border-left: 2px solid; translate: -1px; white-space: nowrap }
.mark > span { position: absolute; left: 0.375rem }
.before > span { right: 0.5rem; left: auto }
.over { top: 0; color: var(--muted-foreground) }
.wish { color: var(--foreground) }
.under { bottom: 0; height: 4.25rem; color: var(--primary-text) }
.under > span { bottom: 0 }

@media (max-width: 40rem) {
  .over b { display: block; line-height: 1 }
  .over > span { line-height: 1.1 }
}
