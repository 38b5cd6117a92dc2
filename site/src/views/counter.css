section { outline: none }
.fashion { display: flex; flex-wrap: wrap; gap: 0 8px }
