.pair { display: grid; gap: 1rem }
.pair > :global(svg) { max-height: 13rem }
