svg { flex: none; overflow: visible }

/* The axes' labels are drawn in this margin. */
.frame { width: calc(100% - 5.5rem); height: 13rem; margin: 0.8rem 1.5rem 1.5rem 4rem }

polyline { fill: none; stroke: var(--stock); stroke-width: 2.5; stroke-linejoin: round; vector-effect: non-scaling-stroke }
line { stroke-width: 1; stroke-dasharray: 3 3 }

/* A ring goes round a dot, so both show when her order is the best value. */
.best { fill: var(--best-value); stroke: var(--best-value) }
.yours { fill: none; stroke: var(--foreground); stroke-width: 2 }

ul { display: flex; flex-wrap: wrap; gap: 0.2rem 2rem; margin: 0; padding: 0; font-size: 0.78rem; font-variant-numeric: tabular-nums }
li { display: flex; align-items: center; gap: 0.35rem; margin: 0 }
