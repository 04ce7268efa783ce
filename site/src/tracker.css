.tracker { display: flex; padding: 0; list-style: none }
li {
  position: relative;
  display: grid;
  flex: 1 1 0;
  min-width: 0;
  justify-items: center;
  align-content: start;
  gap: 0.375rem;
  margin: 0;
  color: var(--muted-foreground);
  font-size: 0.875rem;
  text-align: center;
}

/* The yarn that runs back to the step before. */
li + li::before { content: ""; position: absolute; top: 0.7rem; inset-inline-end: 50%; width: 100%; border-top: 2px dashed var(--input) }
.done + li::before { border-top: 2px solid var(--primary) }

.knot {
  z-index: 1;
  display: grid;
  place-items: center;
  width: 1.5rem;
  height: 1.5rem;
  border: 2px solid var(--input);
  border-radius: 50%;
  background: var(--background);
}
.knot :global(svg) { width: 0.9rem; height: 0.9rem; stroke-width: 3 }
.done .knot { border-color: var(--primary); background: var(--primary); color: var(--primary-foreground) }
[aria-current] { color: var(--foreground); font-weight: 600 }
[aria-current] .knot { border: 6px solid var(--primary) }

/* A phone only has room for the current step's name. */
@media (max-width: 40rem) {
  li:not([aria-current]) .name { position: absolute; width: 1px; height: 1px; overflow: hidden; clip-path: inset(50%) }
  [aria-current] .name { width: max-content; max-width: 6rem }
}
