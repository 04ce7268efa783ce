.now { border-color: var(--primary-text) }
.now :is(h2, p) { margin: 0 }
.now :global(.instructions) { margin-top: 0.375rem; font-size: 1.125rem; line-height: 1.6 }

.side-by-side { display: flex; flex-wrap: wrap; justify-content: space-evenly; align-items: center; gap: 2rem }
.side-by-side > :global(svg) { max-width: 100%; height: auto }
