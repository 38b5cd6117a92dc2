ul { display: none }
li { display: flex; align-items: center; gap: 8px; min-height: 22px; margin: 0; font-size: 12.5px; white-space: nowrap }
li > :global(.stamp) { min-width: 80px; text-align: center; rotate: none }
.client { flex: 1; overflow: hidden; text-overflow: ellipsis }

@media (max-width: 720px) {
  ul.slip { display: block; position: sticky; top: 0; z-index: 2; padding: 4px 10px; box-shadow: 0 2px 6px rgb(0 0 0 / 15%) }
}
