.length { min-width: 0; align-self: end }
.length input { min-width: 0 }
.length .muted { font-size: 0.8em; font-weight: 400 }

.choices, .slider { display: flex; align-items: center; gap: 0.5rem; min-height: 2rem }
.caption { flex: none; width: 3.5rem; font-weight: 500 }

.segmented { flex: 1 }
.segmented button { flex: 1; padding-inline: 0.25rem }

.slider input { flex: 1; min-width: 0 }
.amount { flex: none; width: 4rem; text-align: end; font-weight: 400; font-variant-numeric: tabular-nums }

.swatches { display: flex; gap: 0.5rem }

.swatch {
  width: 1.75rem;
  height: 1.75rem;
  min-height: 0;
  padding: 0;
  border: 1px solid #80808080;
  border-radius: 50%;
}

.swatch[aria-pressed="true"] { box-shadow: 0 0 0 2px var(--background), 0 0 0 4px var(--primary) }
