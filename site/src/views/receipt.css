dl { display: block; margin: 0; font-size: 13px; line-height: 1.45; font-variant-numeric: tabular-nums }
dl > div { display: flex; justify-content: space-between; gap: 8px }
dt { color: inherit; font-size: inherit }
dd { margin: 0 }
.total { margin-top: 3px; padding-top: 3px; border-top: 1px dashed var(--faded-ink); font-size: 16px; font-weight: 800 }
.total dt { font-weight: inherit }
