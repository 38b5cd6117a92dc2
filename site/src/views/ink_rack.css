.cans { display: grid; grid-template-columns: repeat(auto-fill, minmax(44px, 1fr)); gap: 3px }

.cans button {
  display: grid;
  justify-items: center;
  gap: 1px;
  padding: 5px 0 2px;
  border-radius: var(--radius);
  font-size: 10.5px;
  letter-spacing: -0.03em;
  --can-width: 30px;
}

.cans button:hover:enabled { background: white }
.cans button:disabled { opacity: 0.4 }
.cans button[aria-pressed="true"], .cans button[aria-pressed="true"]:hover { background: white; box-shadow: inset 0 0 0 2px var(--ink), 2px 2px 0 var(--yellow); font-weight: 700 }

@media (forced-colors: active) {
  .cans button:disabled { opacity: 1 }
  .cans button[aria-pressed="true"], .cans button[aria-pressed="true"]:hover { background: Highlight; color: HighlightText; box-shadow: none }
}

.placeholder { padding: 12px }
.layer { display: flex; flex: 1; align-items: center; gap: 5px }
.turn { font-variant-numeric: tabular-nums }
.unused { font-size: 11px; font-weight: 700 }
.wash { margin-left: auto; font-size: 12px; color: var(--faded-ink) }
.wash.good { color: var(--good); font-weight: 700 }
.order { gap: 3px }
.order > :global(li) { min-height: 0; padding: 1px 4px 1px 6px }
