section { outline: none }
.offers { min-height: 124px }
.offers .placeholder { display: grid; place-content: center; justify-items: center; gap: 4px; font-size: 13px }
.fashion { display: flex; flex-wrap: wrap; gap: 0 8px }
