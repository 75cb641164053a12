dl { display: grid; grid-template-columns: repeat(auto-fit, minmax(max(12rem, 34%), 1fr)); margin: 0; background: var(--secondary) }
div { padding: 0.75rem 1.1rem }
dt { color: inherit; font-size: 0.85rem; font-weight: 700 }
dd { margin: 0; font-size: 0.82rem; line-height: 1.35 }
dt + dd { font: 700 clamp(1.5rem, 2.1vw, 2rem) / 1.25 var(--font-heading); font-variant-numeric: lining-nums tabular-nums }

.lead { background: light-dark(#0f3352, #1d527e); color: white }

@media screen and (min-width: 72rem) {
  dl { grid-template-columns: 1fr 1fr minmax(15.5rem, 1.1fr) 1fr }
  div { padding: 0.6rem 0.8rem }
}
