.viewer { width: min(1080px, 100vw - 24px); max-width: none; padding: 0; color: var(--ink) }
.layout { display: grid; grid-template-columns: minmax(0, 1fr) 290px }
.mount { display: grid; place-items: center; padding: 22px; background: var(--steel) }
.spinner-frame { position: relative; box-shadow: 0 4px 18px rgb(0 0 0 / 55%) }
.window { position: absolute; overflow: clip; outline: 3px solid white; forced-color-adjust: none }
.disc { position: absolute; top: 50%; left: 50%; translate: -50% -50%; animation: spin 14s linear infinite paused }
.disc.turning { animation-play-state: running }

.notes { display: flex; flex-direction: column; align-items: stretch; gap: 14px; padding: 20px }
h2 { font-size: 22px }
footer { display: flex; justify-content: end; gap: 8px; margin: auto 0 0 }

@media (max-width: 800px) {
  .layout { grid-template-columns: minmax(0, 1fr) }
  .mount { padding: 12px }
}
