.job { position: relative; display: grid; grid-template-columns: auto 1fr; grid-template-rows: 1fr auto; gap: 6px 10px; padding: 8px 10px 8px 8px }
.details { min-width: 0; font-size: 12.5px; line-height: 1.4 }
h3 { display: flex; justify-content: space-between; gap: 8px; font-size: 14px; line-height: 1.3 }
.terms, .tolerance { color: var(--faded-ink) }
.terms svg { display: inline; margin-right: 5px; vertical-align: -2px }
.urgent { color: var(--bad); font-weight: 700 }
.recipe { display: flex; flex-wrap: wrap; gap: 0 4px }
footer { grid-column: 1 / -1; display: flex; align-items: center; gap: 6px; margin: 0 }

.thumbnail { width: 72px; height: 72px; border-radius: 50%; overflow: hidden; outline: 1px solid var(--rule) }
.thumbnail :global(canvas) { animation: spin 6s linear infinite paused }

@media (prefers-reduced-motion: no-preference) {
  .job:hover .thumbnail :global(canvas) { animation-play-state: running }
}
