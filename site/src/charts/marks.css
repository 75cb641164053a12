.on_hand { fill: light-dark(#8a939c, #7d8791) }
.order { fill: var(--foreground) }
.stock, .batches { fill: var(--stock) }
.issued { fill: light-dark(#b1c7dc, #3f5a73) }
.refurbished { fill: var(--refurbished) }
.chosen { fill: var(--chosen) }
.unmet { fill: var(--unmet) }

.faded { fill-opacity: var(--faded) }

.series, .swatch { flex: none; pointer-events: none; stroke-width: 1.5 }

.sales { fill: var(--foreground) }
.sales circle { stroke: var(--background); stroke-width: 1 }
.trend { fill: var(--background); stroke: var(--foreground) }
.pinned { fill: var(--pinned); stroke: var(--pinned); stroke-width: 2 }
.pinned circle { stroke: var(--background); stroke-width: 0.8 }
