.sketch {
  width: 4.5rem;
  height: 3.375rem;
  fill: none;
  stroke: currentColor;
  stroke-width: 1.5;
  stroke-linejoin: round;
}

.figures {
  display: grid;
  grid-template-columns: auto 1fr;
  gap: 0.375rem 0.5rem;
}

dt { color: var(--muted-foreground) }
dd { margin: 0; text-align: end; font-weight: 600; font-variant-numeric: tabular-nums }
