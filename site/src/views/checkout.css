section { display: grid; gap: 8px; font-size: 13px }
.star-change { display: flex; justify-content: space-between; gap: 8px }
.buttons { display: flex; gap: 6px }
.primary { flex: 1; font-size: 15px; font-weight: 800 }
