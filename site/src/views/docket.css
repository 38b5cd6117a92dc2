section { outline: none }
ul { display: grid; grid-template-columns: repeat(auto-fill, minmax(280px, 1fr)); gap: 8px }
.on-sheet { border-color: var(--ink); box-shadow: 0 0 0 1px var(--ink), 4px 4px 0 var(--yellow) }
.placeholder { grid-column: 1 / -1 }
