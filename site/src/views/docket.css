section { outline: none }
ul { display: grid; gap: 8px }
.on-sheet { border-color: var(--ink); box-shadow: 0 0 0 1px var(--ink), 4px 4px 0 var(--yellow) }
.forecast { position: absolute; top: 58px; left: 3px }
