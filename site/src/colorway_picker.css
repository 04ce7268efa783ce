.row { --gap: 0.5rem }
.swatch { width: 2.5rem; height: 2.5rem; padding: 3px; border: 2px solid transparent; border-radius: 50% }
.swatch[aria-pressed=true] { border-color: var(--primary-text) }
.swatch svg { display: block; width: 100%; height: 100%; border-radius: 50%; box-shadow: 0 0 0 1px var(--input) }
