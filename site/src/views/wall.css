.wall {
  display: grid;
  grid-template-columns: repeat(8, minmax(0, 1fr));
  grid-auto-flow: dense;
  align-items: center;
  gap: 14px;
  padding: 20px;
  border-radius: var(--radius);
  background: var(--steel);
}

.format-banner { grid-column: span 2 }
.format-broadsheet { grid-area: span 2 / span 2 }
.format-mural { grid-area: span 2 / span 4 }

button { position: relative; display: block; width: 100%; padding: 0; box-shadow: 0 3px 8px rgb(0 0 0 / 50%); transition: scale 0.15s }
li:nth-child(3n) button { rotate: 0.8deg }
li:nth-child(4n + 1) button { rotate: -0.7deg }
button:hover { scale: 1.03 }
.returned { position: absolute; top: 10%; left: 4% }
.placeholder { padding: 80px 20px }

@media (max-width: 800px) {
  .wall { grid-template-columns: repeat(4, minmax(0, 1fr)); gap: 8px; padding: 10px }
}
