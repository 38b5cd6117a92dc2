section { outline: none }
.offers { display: grid; grid-template-columns: repeat(4, minmax(270px, 1fr)); gap: 12px; min-height: 124px; overflow-x: auto }
.offers .placeholder { display: grid; place-content: center; justify-items: center; gap: 4px; font-size: 13px }
.fashion { display: flex; flex-wrap: wrap; gap: 0 8px }

@media (min-width: 721px) and (max-width: 1160px) {
  .offers { grid-template-columns: 1fr 1fr; grid-auto-rows: 1fr }
}
