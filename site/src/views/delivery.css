.delivery {
  --outer-margin: 12px;
  --border-thickness: 1px;
  --block-padding: 18px;
  --spread-margin: 12px;
  --spread-gap: 18px;
  --results-width: 310px;
  --bed-padding: 18px;
  --title-lines: 1;
  --title-line-height: 32px;

  /* Stet's look makes a button this high on a touch screen. It also draws the dialog's border. */
  --skip-height: 44px;

  /* `--room` is the height that the window has left for the sheet's bed. The least room matters only
     in a window under 320px high, where the dialog scrolls and the sheet stops shrinking. */
  --edges: calc(2 * (var(--outer-margin) + var(--border-thickness) + var(--block-padding) + var(--spread-margin)));
  --least-room: 130px;
  --room: max(var(--least-room), 100dvh - var(--edges) - var(--skip-height) - var(--title-lines) * var(--title-line-height));

  width: min(1120px, 100vw - 2 * var(--outer-margin));
  max-width: none;
  max-height: calc(100dvh - 2 * var(--outer-margin));
  padding: var(--block-padding) 20px;
  color: var(--ink);
}

h2 { font-size: 22px }
.spread { display: grid; grid-template-columns: minmax(0, 1fr) var(--results-width); align-items: start; gap: var(--spread-gap); margin: var(--spread-margin) 0 }

/* The sheet is one and a half times as wide as it's high. */
.bed {
  justify-self: center;
  width: min(100%, 1.5 * var(--room) - var(--bed-padding));
  padding: var(--bed-padding);
  border-radius: var(--radius);
  background: var(--steel);
  overflow: hidden;
  transition: translate 0.4s;
}

/* While the results are hidden, the bed moves over by half of their space, to the dialog's middle. */
.bed.centered { translate: calc((var(--results-width) + var(--spread-gap)) / 2) }
.sheet { position: relative; box-shadow: 0 3px 12px rgb(0 0 0 / 50%) }

/* Both animations end a little before `pass_time` does. */
.wet { position: absolute; inset: 0; animation: uncover 1s ease-in-out both }
.drums { position: absolute; inset: -12px auto; display: flex; flex-direction: row-reverse; gap: 6px; animation: roll 1s ease-in-out both }

.drums div {
  forced-color-adjust: none;
  width: 44px;
  border-radius: 7px;
  background-image: linear-gradient(90deg, rgb(0 0 0 / 45%), rgb(255 255 255 / 45%) 35%, transparent 55%, rgb(0 0 0 / 55%));
  box-shadow: 4px 0 14px rgb(0 0 0 / 45%);
}

@keyframes uncover { from { clip-path: inset(0 110% 0 0) } to { clip-path: inset(0 -10% 0 0) } }
@keyframes roll { from { left: -10%; translate: -50% } to { left: 110%; translate: -50% } }

.results { display: grid; gap: 8px; transition: opacity 0.4s 0.3s }
.results.waiting { max-height: var(--room); overflow: hidden; visibility: hidden; opacity: 0 }
li { display: grid; gap: 2px; margin-bottom: 6px; padding-bottom: 6px; border-bottom: 1px solid var(--rule); font-size: 12.5px }
h3 { display: flex; justify-content: space-between; gap: 8px; font-size: 14px }
.judgment { display: flex; align-items: start; gap: 6px; margin-top: 2px }

.plaque { display: grid; justify-items: center; gap: 6px; margin-top: 10px; padding: 20px; border: 6px double #c49c3e; background: var(--ink); color: white; text-align: center }
.plaque img { width: 72px; padding: 8px; border-radius: 50%; background: white }
.plaque strong { font: 800 28px var(--font-heading); color: var(--yellow) }

footer { display: flex; flex-wrap: wrap; align-items: center; justify-content: end; gap: 8px 16px; margin: 0 }
footer p { flex: 1 1 240px; font-size: 15px }
footer b { padding: 2px 6px; background: var(--yellow) }

@media (max-width: 800px), (max-height: 500px) {
  .delivery { --block-padding: 12px; --bed-padding: 8px; padding-inline: 12px }
}

@media (max-width: 480px) {
  .delivery { --title-lines: 2 }
}

@media (max-width: 800px) {
  .spread { grid-template-columns: minmax(0, 1fr) }
  .bed.centered { translate: none }
  .results.waiting { display: none }
}
