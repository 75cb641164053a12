rect {
  fill: color-mix(in oklab, var(--newest-batch) var(--newness), var(--oldest-batch));
  stroke: var(--background);
  stroke-width: 0.35;
  cursor: pointer;
  transition: fill 0.15s, fill-opacity 0.15s;
}

.chosen { fill: var(--chosen) }
.faded { fill-opacity: var(--faded) }
