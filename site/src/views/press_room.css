.room { display: grid; grid-template-columns: minmax(290px, 1fr) minmax(0, 2.1fr) minmax(280px, 1fr); align-items: start; gap: 12px 16px; margin-top: 10px }
.controls { display: grid; gap: 8px }
