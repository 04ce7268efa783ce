<svg xmlns="http://www.w3.org/2000/svg" viewBox="-16 -16 32 32" fill="none">
  <circle r="10.5" stroke="#973a2d" stroke-width="11"/>
  <circle r="10.5" stroke="#f4ecdc" stroke-width="5" pathLength="16" stroke-dasharray="1"/>
</svg>
