section { outline: none }
.offers { display: grid; grid-template-columns: repeat(4, minmax(270px, 1fr)); gap: 12px; min-height: 124px; overflow-x: auto }
.offers .placeholder { display: grid; place-items: center; grid-column: 1 / -1 }
.fashion { display: flex; flex-wrap: wrap; gap: 0 8px }
.palette { display: flex; flex: 1 }
.dab { width: 26px; height: 22px }
