figure { display: flex; flex-direction: column; gap: 0.4rem; margin: 0; padding-top: 0.6rem; border-top: 1px solid var(--foreground) }
figcaption { color: inherit }

/* The axes' labels are drawn in this margin. */
.plot { container-type: inline-size; height: 11.5rem; touch-action: pan-y pinch-zoom; user-select: none; margin: 1.1rem 0.5rem 1.5rem 3.1rem }
svg { display: block; width: 100%; height: 100%; overflow: visible }

text { fill: var(--muted-foreground); font-size: 0.72rem }
.tick { text-anchor: end }
.year { text-anchor: middle }

.gridline { stroke: var(--border); shape-rendering: crispEdges }
.zero { stroke: var(--muted-foreground) }
.cursor { fill: var(--foreground); opacity: 0.11 }
.projected { fill: var(--stock); opacity: 0.07 }

@container (width < 21.5rem) {
  .every-year text:nth-child(even) { display: none }
}

@container (width < 18.5rem) {
  .every-third-year text:nth-child(even) { display: none }
}

/* Three abreast, the plots stay level even if only one caption wraps. */
@media screen and (min-width: 80rem) {
  :global(.figures) > figure { display: grid; grid-row: span 3; grid-template-rows: subgrid; row-gap: 0.2rem; padding-top: 0.4rem }
  :global(.figures) h3 { font-size: 0.86rem; letter-spacing: -0.01em }
  :global(.figures) .note { font-size: 0.75rem }
  .plot { height: 10rem; margin-right: 0.3rem }
}
