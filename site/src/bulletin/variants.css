svg { display: block; width: 11rem; height: 1.2rem; margin-left: auto }
.unmet { fill: var(--unmet) }
.left-over { fill: var(--stock) }
line { stroke: var(--foreground) }
.muted { white-space: nowrap }
