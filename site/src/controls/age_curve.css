.curve { display: grid; grid-template-columns: 1.9rem 1fr; gap: 0.25rem 0.3rem; margin: 0.2rem 0; color: var(--muted-foreground); font-size: 0.7rem; line-height: 1 }
.rates { display: grid; align-content: space-between; margin: -0.5em 0; text-align: end }
.ages { display: grid; grid-column: 2; grid-template-columns: 1fr auto 1fr }
.ages span:last-child { text-align: end }

svg { width: 100%; height: 3rem; overflow: visible; border-bottom: 1px solid var(--input) }
polygon { fill: var(--stock); opacity: 0.14 }
polyline { fill: none; stroke: var(--stock); stroke-width: 2; vector-effect: non-scaling-stroke }
