/* There's always room for the stamp and the gaps, so that nothing moves as the first ink is picked. */
.job { display: grid; grid-template-columns: 68px 1fr; grid-template-rows: auto minmax(18px, 1fr) minmax(35px, auto); gap: 4px 8px; padding: 8px 8px 6px }
.details { grid-area: 1 / 2 / span 2; min-width: 0; font-size: 12.5px; line-height: 1.4 }
.job > .forecast { grid-area: 2 / 1; place-self: start center; padding: 0 3px; font-size: 10px; letter-spacing: 0.02em; rotate: -3deg }
h3 { display: flex; justify-content: space-between; gap: 8px; font-size: 14px; line-height: 1.3 }
.terms, .tolerance { color: var(--faded-ink) }
.terms svg { display: inline; margin-right: 5px; vertical-align: -2px }
.urgent { color: var(--bad); font-weight: 700 }
.hint, .days { display: flex; flex-wrap: wrap; gap: 0 4px }
footer { grid-area: 3 / 1 / auto / -1; display: flex; flex-wrap: wrap; align-items: center; gap: 2px 6px; margin: 0 }

.day, .legend { padding: 0 5px; border-radius: 3px; background: var(--newsprint) }
.shared, .legend { background: var(--yellow); text-decoration: underline double }

.thumbnail { width: 68px; height: 68px; border-radius: 50%; overflow: hidden; outline: 1px solid var(--rule) }
.thumbnail :global(canvas) { animation: spin 6s linear infinite paused }

@media (prefers-reduced-motion: no-preference) {
  .job:hover .thumbnail :global(canvas) { animation-play-state: running }
}
