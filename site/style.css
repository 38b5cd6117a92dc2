@import "stet/look";

@palette { color: #c81e78; gray: warm }

/* The page is always light, since colors are judged against white paper. */
:root {
  --radius: 6px;
  --font-size: 14px;
  --font-heading: Futura, "Avenir Next", "Century Gothic", var(--font-sans);
  --ink: #22245c;
  --faded-ink: #5c5d80;
  --newsprint: #f5efe2;
  --steel: #2b2c3d;
  --rule: #ddd4c0;
  --yellow: #ffe214;
  --good: #08704c;
  --bad: #bd1630;
}

/* Without `only`, a browser's automatic dark theme would recolor the swatches. */
:root, .game { color-scheme: only light }

.game { min-height: 100dvh; background: var(--newsprint); color: var(--ink) }
:root:has(:modal) { overflow: hidden }

h1, h2, h3 { font-family: var(--font-heading); font-weight: 800; margin: 0 }
p { margin: 0 }
canvas { display: block; width: 100% }
:where(ul.bare) { list-style: none; margin: 0; padding: 0 }
.muted { color: var(--faded-ink) }
.good { color: var(--good) }
.bad { color: var(--bad) }

.game > main { max-width: 1500px; margin: 0 auto; padding: 12px 20px 20px }

@media (max-width: 1000px) {
  .game > main { padding: 8px 12px 20px }
}

/* A section's title, with a remark or a button beside it. */
.heading { display: flex; flex-wrap: wrap; align-items: center; gap: 2px 10px; min-height: 28px; margin-bottom: 4px; font-size: 13px }
.heading h2 { font-size: 13px; letter-spacing: 0.09em; text-transform: uppercase }

.slip { background: white; border: 1px solid var(--rule); border-radius: var(--radius); padding: 10px }
.placeholder { border: 1.5px dashed #c4baa2; border-radius: var(--radius); padding: 18px; color: var(--faded-ink); text-align: center }

/* Tickets that are on offer lie in a row, and those that the shop has taken on are stacked. */
.ticket-row { display: grid; grid-template-columns: repeat(auto-fill, minmax(240px, 1fr)); gap: 8px }
.ticket-stack { display: grid; grid-template-columns: repeat(auto-fill, minmax(280px, 1fr)); gap: 8px }
.ticket-stack > .placeholder { grid-column: 1 / -1 }

@media (max-width: 720px) {
  .ticket-row { grid: auto / auto-flow 270px; overflow-x: auto }
}

@keyframes spin { to { rotate: 1turn } }

main button.small:not(.ghost) { background: var(--ink); color: white; font-weight: 600 }
main button.small:not(.ghost):hover:enabled { background: var(--primary) }
[role="tabpanel"] { margin: 0; padding: 0 }
