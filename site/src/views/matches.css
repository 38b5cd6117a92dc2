.matches { display: flex; flex: 1; gap: 4px; min-width: 0 }
li { flex: 0 1 38px; font-size: 11.5px; line-height: 1.3; text-align: center; font-variant-numeric: tabular-nums }
.pair { display: flex }
.half { flex: 1; height: 20px }
.gap { display: block }
.missed .gap { background: var(--bad); color: white; font-weight: 700 }

.stamp {
  padding: 0 5px;
  border: 1.5px solid;
  border-radius: 3px;
  background: white;
  font: 800 10.5px/1.6 var(--font-heading);
  letter-spacing: 0.05em;
  text-transform: uppercase;
  white-space: nowrap;
  rotate: -5deg;
}

.stamp-rejected { color: var(--bad) }
.stamp-satisfied { color: var(--ink) }
.stamp-delighted { color: var(--good) }
