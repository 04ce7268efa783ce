h2 { overflow-wrap: anywhere }

/* The whole card is its title's link. */
h2 a { color: inherit; text-decoration: none }
h2 a::after { content: ""; position: absolute; inset: 0 }
.again { position: relative }  /* This lifts it above that link. */
.illustrated:has(a):hover { border-color: var(--primary-text) }

.canceled .picture { filter: grayscale(1); opacity: 0.5 }
