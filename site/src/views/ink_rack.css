.cans { display: grid; grid-template-columns: repeat(auto-fill, minmax(44px, 1fr)); gap: 3px }

.cans button {
  display: grid;
  justify-items: center;
  gap: 1px;
  padding: 5px 0 2px;
  border-radius: var(--radius);
  font-size: 10.5px;
  --can-width: 30px;
}

.cans button:hover:enabled { background: white }
.cans button:disabled { opacity: 0.4 }
.cans button[aria-pressed="true"], .cans button[aria-pressed="true"]:hover { background: var(--ink); color: white }

.placeholder { padding: 12px }
.layer { display: flex; flex: 1; align-items: center; gap: 8px }
.turn { font-variant-numeric: tabular-nums }
.wash { margin-left: auto; font-size: 12px; color: var(--faded-ink) }
.wash.good { color: var(--good); font-weight: 700 }
.order { gap: 3px }
.order > :global(li) { min-height: 0; padding: 1px 4px 1px 6px }
