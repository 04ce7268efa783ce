.sizes { display: grid; grid-template-columns: repeat(auto-fit, minmax(min(15rem, 100%), 1fr)); gap: 1rem; padding: 0; list-style: none }
.sizes > li {
  display: grid;
  justify-items: center;
  align-content: space-between;
  gap: 1rem;
  margin: 0;
  padding: 1.25rem 1rem;
  border: 2px solid var(--border);
  border-radius: var(--radius);
}
.sizes > .chosen { border-color: var(--success-mark); background: var(--success-soft) }
.approved { min-height: 2.125rem; margin: 0; font-weight: 600 }

.size { display: grid; justify-items: center; gap: 0.125rem; text-align: center }
.size p { margin: 0 }
.around { font-family: var(--font-heading); font-size: 2rem; line-height: 1.2 }
.difference { font-weight: 600 }

/* The number of repeats sits in the neck. */
.yoke { display: grid; place-items: center; width: 11rem }
.yoke > :global(*) { grid-area: 1 / 1 }
.yoke :global(svg) { width: 100%; height: auto }
.yoke span { font-weight: 600 }
.size .counted { margin-bottom: 0.5rem }

/* The two sizes stay side by side on a phone, to be compared, unless each has its whole plan. */
@media (max-width: 40rem) {
  .sizes { grid-template-columns: repeat(auto-fit, minmax(8rem, 1fr)); gap: 0.5rem }
  .sizes.with-whole-plans { grid-template-columns: 1fr }
  .sizes > li { padding: 0.75rem 0.375rem; font-size: 0.875rem }
  .sizes .yoke { width: 7rem }
  .sizes .around { font-size: 1.5rem }
  .sizes button { padding-inline: 0.5rem; font-size: 0.875rem }
}
