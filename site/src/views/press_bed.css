.bed { display: grid; gap: 10px; padding: 16px 16px 12px; border-radius: var(--radius); background: var(--steel); color: #e6e4f0 }
.sheet { position: relative; box-shadow: 0 3px 12px rgb(0 0 0 / 50%) }

.overprints { display: flex; align-items: center; gap: 12px; font-size: 12.5px }
.overprints p { flex: none }
.overprints ul { display: flex; flex: 1; gap: 2px }
.overprints li { flex: 0 1 30px }
.chip { height: 22px; border-radius: 2px; box-shadow: inset 0 0 0 1px rgb(255 255 255 / 25%) }

@media (min-width: 1101px) {
  section { position: sticky; top: 8px }
}

@media (max-width: 720px) {
  .bed { padding: 8px }
  .overprints { display: grid; gap: 4px }
}
