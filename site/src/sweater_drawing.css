.fabric { stroke: rgb(0 0 0 / 0.28); stroke-width: 0.6; stroke-linejoin: round }
.rib { fill: none; stroke: rgb(0 0 0 / 0.2); stroke-width: 11; stroke-dasharray: 1 2.5 }
.dots { stroke-width: 3; stroke-dasharray: 3 3 }

.on-needles { opacity: 0.6 }
.on-needles .fabric { stroke: var(--foreground); stroke-width: 1.2; stroke-dasharray: 4 3 }
.to-come { opacity: 0.14 }
