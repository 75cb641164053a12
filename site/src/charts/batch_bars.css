rect {
  fill: color-mix(in oklab, var(--newest-batch) var(--newness), var(--oldest-batch));
  stroke: var(--background);
  stroke-width: 0.35;
}
