.columns { --column-width: 13rem; --gap: 1.25rem }
.columns > .stack { --gap: 0.5rem }
.segmented { align-self: start; justify-self: start }
