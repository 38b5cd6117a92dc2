.help { width: min(1120px, 100vw - 24px); max-width: none; color: var(--ink) }
h2 { font-size: 22px; outline: none }
h3 { margin-bottom: 2px; font-size: 15px; color: var(--primary) }
.rules { display: grid; grid-template-columns: repeat(auto-fit, minmax(min(280px, 100%), 1fr)); gap: 16px 28px; margin: 14px 0 18px }
footer { display: flex; justify-content: space-between; gap: 8px }
