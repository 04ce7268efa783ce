@import "stet/look";

/* The build works out the page's colors from this one, which is the red of madder-dyed wool. */
@palette { color: #9a3b2c; gray: warm }

:root {
  --font-heading: "Iowan Old Style", "Palatino Linotype", Palatino, Georgia, "Liberation Serif", serif;
  --font-size: 15px;
  --radius: 10px;
  --linen: light-dark(#f3eee5, #38322d);
  --behind-wool: light-dark(#f3eee5, #5c544c);  /* Black wool and white both show on this. */
}

h1 { font-size: 2.125rem; font-weight: 600 }
h2 { font-family: var(--font-heading); font-size: 1.375rem; font-weight: 600 }

.brand { font-family: var(--font-heading); font-size: 1.2rem }
.waiting { border-radius: 1rem; background: var(--primary); color: var(--primary-foreground) }
.account-link { display: flex; align-items: center; gap: 0.5rem; color: inherit; text-decoration: none }

/* A main column, with a narrower one beside it if there's room. */
.with-aside { display: grid; grid-template-columns: minmax(0, 1fr); gap: 1.25rem; align-items: start }
.with-aside > .stack { --gap: 1.25rem }
@media (min-width: 56rem) {
  .with-aside { grid-template-columns: minmax(0, 1fr) 22rem }
}
form:has(> .with-aside) { max-width: none }

.with-icon { display: flex; align-items: center; gap: 0.5rem }
.with-icon > svg { flex: none; width: 1rem; height: 1rem }

.gallery {
  display: grid;
  grid-template-columns: repeat(auto-fill, minmax(min(18rem, 100%), 1fr));
  gap: 1.25rem;
  padding: 0;
  list-style: none;
}

/* A card that has a drawing above a caption. */
.illustrated { position: relative; display: flex; flex-direction: column; margin: 0; padding: 0; overflow: hidden }
.caption { display: flex; flex: 1; flex-direction: column; gap: 0.75rem; padding: 1rem 1.25rem 1.25rem }
.caption > * { margin-block: 0 }
.caption > :is(.button, .row):last-child { margin-top: auto }
.picture { padding: 1.25rem; background: var(--behind-wool) }
.picture > svg { display: block; width: 100%; height: auto; max-height: 16rem }

.refusal { max-width: min(30rem, 100% - 2rem); margin: 20vh auto 0 }
.refusal h1 { font-size: 1.5rem }

.sign-in { width: 100%; max-width: 24rem; margin-inline: auto }
.signed-out { visibility: hidden }
.sign-in-again { width: 26rem; border: 0; background: none; box-shadow: none }
.sign-in-again[open] { display: grid; gap: 1rem }
.sign-in-again > .row { order: -1 }
.sign-in-again::backdrop { background: var(--background) }
fieldset[name=code] { display: contents }
