.wares { display: grid; grid-template-columns: repeat(auto-fill, minmax(min(340px, 100%), 1fr)); gap: 12px }
.ware { display: flex; gap: 16px; padding: 14px }
.twin { grid-column: 1 / -1; border-color: var(--ink) }
.sample { position: relative; flex: none; width: 116px; height: 116px; --can-width: 46px }
.sample :global(canvas) { border-radius: 50% }
.sample :global(.can) { position: absolute; right: -6px; bottom: -4px; filter: drop-shadow(0 0 2px white) drop-shadow(0 0 1px white) }
.about { display: flex; flex: 1; flex-direction: column; gap: 8px; min-width: 0 }
.about p { max-width: 60ch }
h3 { display: flex; flex-wrap: wrap; align-items: center; gap: 2px 8px; font-size: 18px }
.mixes { display: flex; flex-wrap: wrap; gap: 3px }
.mix { width: 22px; height: 22px; border-radius: 50% }
.purchase { display: flex; flex-wrap: wrap; align-items: center; gap: 4px 10px; min-height: 28px; margin-top: auto; font-size: 13px }
.purchase .ghost { border: 1px solid currentColor }
.needed { flex-basis: 100% }
