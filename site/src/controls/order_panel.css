section { display: flex; flex-direction: column; justify-content: space-between; gap: 0.45rem; padding: 0.7rem 1.1rem 0.9rem; background: var(--secondary); font-size: 0.9rem }

.choices { display: grid; grid-template-columns: 1fr 7rem; gap: 0.2rem; align-items: center; font-variant-numeric: tabular-nums }
.on-hand { display: flex; align-items: center; justify-content: space-between; font-size: inherit; font-weight: 400 }
.size { gap: 0; font-size: inherit; font-weight: 400 }
b { padding-right: 0.55rem; text-align: end }
.size :global(input) { width: 100%; margin: 0 }

dl { display: grid; grid-template-columns: 1fr 1fr; gap: 1rem; margin: 0 }
dt { color: inherit; font-size: 0.85rem; font-weight: 700 }
dd { margin: 0 }
dt + dd { font: 700 1.75rem/1.15 var(--font-heading); font-variant-numeric: lining-nums tabular-nums }
dd + dd { color: var(--pinned); font-size: 0.82rem; font-weight: 700 }
.short { color: var(--unmet) }

/* Under three charts it's a band, whose slider is nearest to them. */
@media screen and (min-width: 80rem) {
  section { display: grid; grid-column: 1 / -1; grid-template-columns: repeat(3, minmax(0, 1fr)); gap: 0.45rem 2rem; align-items: start; padding-top: 0.5rem }
  .choices { grid-area: 2 / 1 / 4 }
  .size { display: flex; grid-area: 1 / 2 / 2 / 4; gap: 1rem; align-items: center; white-space: nowrap }
  .on-hand { grid-area: 2 / 2 }
  dl { grid-area: 3 / 2 }
  section > :global(#pin) { grid-area: 2 / 3 / 4; padding-top: 0; border-top: 0 }
}
