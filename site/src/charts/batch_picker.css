#batches { gap: 0.2rem; container-type: inline-size }
header { display: flex; flex-wrap: wrap; align-items: baseline; gap: 0 0.75rem }
p { color: var(--muted-foreground); font-size: 0.85rem }
.choosing p { color: var(--foreground) }

.batches { display: grid; grid-auto-flow: column; grid-auto-columns: minmax(0, 1fr) }

button {
  display: flex;
  flex-direction: column;
  align-items: stretch;
  justify-content: end;
  gap: 0;
  min-width: 0;
  padding: 0.1rem 2px 0;
  border-bottom: 3px solid var(--border);
  border-radius: 0;
  font-size: 0.72rem;
  text-align: center;
}

button:hover { background: var(--secondary) }
.count { color: var(--muted-foreground) }
.bar { background: color-mix(in oklab, var(--newest-batch) var(--newness), var(--oldest-batch)) }
.year { padding: 0.1rem 0; border-top: 1px solid var(--input); font-weight: 700 }

[aria-pressed="true"] .bar { background: var(--chosen) }
[aria-pressed="true"] .year { background: var(--foreground); color: var(--background) }

.wearing { border-color: var(--foreground) }
footer { display: flex; justify-content: space-between; gap: 2rem; font-size: 0.75rem }
footer span + span { color: var(--muted-foreground); text-align: end }

@container (width < 50rem) {
  p { flex-basis: 100% }
}

@container (width < 38rem) {
  .count, .century { display: none }
  .year::before { content: "’" }
  p { min-height: 2lh }
}
