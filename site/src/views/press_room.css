/* The controls have a column to themselves, so no number of tickets can push them down. */
.room { display: grid; grid-template-columns: minmax(0, 1fr) 284px; align-items: start; gap: 12px 16px }
.floor { display: grid; grid-template-columns: minmax(290px, 1fr) minmax(0, 2.1fr); align-items: start; gap: 8px 16px }
.front, .promises, .controls { display: flex; flex-direction: column; gap: 8px; min-width: 0 }
.front { grid-column: 1 / -1 }

@media (min-width: 721px) and (min-height: 660px) {
  .controls { position: sticky; top: 8px }
}

@media (max-width: 1100px) {
  .floor { grid-template-columns: minmax(0, 1fr) }
}

@media (max-width: 720px) {
  .room { grid-template-columns: minmax(0, 1fr) }

  /* A button that gets the focus stops short of the verdicts, of which there may be six. */
  .controls :global(button) { scroll-margin-top: 150px }
}
