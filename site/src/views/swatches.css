.swatch { display: block; flex: none; box-shadow: inset 0 0 0 1px rgb(0 0 0 / 12%) }
.ink-name { display: inline-flex; align-items: center; gap: 3px; white-space: nowrap }
.drop { width: 0.9em; height: 0.9em; border-radius: 50% }
.can { width: var(--can-width); height: auto }
.palette { display: flex; flex: 1 }
.dab { width: 26px; height: 22px }

/* High contrast leaves the color alone, and gives it an edge, since it may match the ground. */
@media (forced-colors: active) {
  .swatch { forced-color-adjust: none; outline: 1px solid CanvasText; outline-offset: -1px }
}
