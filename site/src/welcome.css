.welcome {
  display: grid;
  grid-template-columns: repeat(auto-fit, minmax(min(24rem, 100%), 1fr));
  align-items: center;
  gap: 2.5rem 4rem;
  max-width: 72rem;
  min-height: 100dvh;
  margin-inline: auto;
  padding: 2rem 1.25rem;
}
.welcome :global(.sign-in) { max-width: 28rem; margin-inline: 0 }

.brand { margin: 0; color: var(--primary-text); font-size: 1.05rem }
h1 { margin: 0; font-size: clamp(2.5rem, 6vw, 3.75rem); line-height: 1.05 }
.lead { max-width: 32rem; margin: 0; color: var(--muted-foreground); font-size: 1.05rem }

figure { display: grid; gap: 1.5rem; margin: 0; padding: clamp(1.25rem, 4vw, 2.5rem); border-radius: 1.5rem; background: var(--linen) }
figure > :global(svg) { width: 100%; height: auto; max-height: 28rem }
figcaption { --gap: 0.5rem; color: var(--foreground); font-size: 1rem }
figcaption p { min-height: 3em; margin: 0 }
