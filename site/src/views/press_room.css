.room { display: grid; grid-template-columns: minmax(290px, 1fr) minmax(0, 2.1fr) minmax(280px, 1fr); align-items: start; gap: 12px 16px; margin-top: 10px }
.promises, .controls { display: grid; gap: 8px }

@media (max-width: 1100px) {
  .room { grid-template-columns: minmax(0, 1fr) 290px }
  .promises { grid-column: 1 / -1 }
}

@media (max-width: 720px) {
  .room { grid-template-columns: minmax(0, 1fr) }
}
