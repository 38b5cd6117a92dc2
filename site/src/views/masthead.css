header {
  display: flex;
  flex-wrap: wrap;
  align-items: center;
  gap: 6px 24px;
  padding: 8px max(20px, 50vw - 730px);
  background: white;
  border-bottom: 2px solid var(--ink);
}

h1 { display: flex; align-items: center; gap: 6px; font-size: 21px; letter-spacing: -0.02em; white-space: nowrap }
h1 img { width: 34px; margin-right: 2px }
h1 span { color: var(--primary) }

dl { display: flex; gap: 22px; margin: 0 0 0 auto }
dt { font-size: 11px; line-height: 1.3; letter-spacing: 0.06em; text-transform: uppercase; color: var(--faded-ink) }
dd { margin: 0; font-size: 19px; line-height: 1.15; font-weight: 800; font-variant-numeric: tabular-nums; white-space: nowrap }
.standing dd { display: flex; align-items: center; gap: 6px }
.standing progress { width: 70px }
.standing small { font-size: 12px; font-weight: 400 }

nav :global([role="tablist"]) { margin: 0; border: 0; box-shadow: none }
nav :global([role="tab"]) { font-weight: 700 }

@media (max-width: 1000px) {
  header { gap: 4px 12px; padding: 8px 12px 0 }
  nav { order: 1; width: 100% }
}

@media (max-width: 720px) {
  h1 { flex: 1 }
  dl { order: 1; width: 100%; margin: 0 }
  .standing { margin-left: auto }
  nav { order: 2 }
}
