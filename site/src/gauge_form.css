.gauge { display: flex; flex-wrap: wrap; justify-content: center; align-items: start; gap: 1.5rem 2.5rem }
.gauge > .stack { flex: 1 1 18rem }
.gauge > :global(svg) { width: auto; max-width: 100%; height: 18rem }
form { margin: 0 }
form :global(input) { max-width: 10rem }
