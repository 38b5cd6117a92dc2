.notice { position: absolute; inset: 0; display: flex; align-items: center; gap: 4%; padding: 0 5% 0 3%; background: white; color: var(--ink); overflow: clip; container-type: inline-size }
.test-print { position: relative; flex: none; width: 58%; aspect-ratio: 1; isolation: isolate }
.test-print > div { position: absolute; inset: 0; mix-blend-mode: multiply; pointer-events: none }
.test-print :global(canvas) { width: 76%; margin: 0 auto; border-radius: 50% }

@media (prefers-reduced-motion: no-preference) {
  .test-print :global(canvas) { animation: spin 5s ease-out }
}

.words { display: grid; gap: 0.7em; font-size: clamp(11px, 2.6cqw, 17px); line-height: 1.35 }
h3 { font-size: 1.5em; line-height: 1.1 }
ol { display: grid; gap: 0.4em; margin: 0; padding-left: 1.3em }
li { margin: 0 }

@media (max-width: 520px) {
  .test-print { width: 42% }
}
