section { outline: none }
.on-sheet { border-color: var(--ink); box-shadow: 0 0 0 1px var(--ink), 4px 4px 0 var(--yellow) }
