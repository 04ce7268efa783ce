.columns { --column-width: 12rem }
.yarn { width: 1.75rem; height: 1.125rem; border-radius: 4px; box-shadow: 0 0 0 1px var(--input) }

.grid { display: grid; justify-content: center; user-select: none }
.stitch { min-width: 0; min-height: 0; padding: 0; aspect-ratio: 1; border: 1px solid rgb(128 128 128 / 0.35); border-radius: 0; cursor: crosshair }
