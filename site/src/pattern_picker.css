.patterns { display: grid; grid-template-columns: repeat(auto-fill, minmax(min(12rem, 40%), 1fr)); gap: 0.75rem }
.pattern {
  position: relative;
  display: flex;
  flex-direction: column;
  align-items: center;
  gap: 0.125rem;
  padding: 0.75rem 0.5rem;
  border: 2px solid var(--border);
  border-radius: var(--radius);
  text-align: center;
  cursor: pointer;
}
.pattern :global(svg) { width: 6.5rem; height: 6.5rem; margin-bottom: 0.375rem }
.pattern:hover { background: var(--muted) }
.pattern:has(:checked) { border-color: var(--primary-text); background: var(--linen) }
.pattern:has(:focus-visible) { outline: 2px solid var(--ring); outline-offset: 2px }

.nearest { margin-top: 0.25rem; color: var(--primary-text); font-weight: 600 }
