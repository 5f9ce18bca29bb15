.stage {
  display: flex;
  flex-direction: column;
  min-width: 0;
  background: radial-gradient(ellipse at 50% 42%, var(--spotlight), var(--table) 85%);
}

#viewport {
  position: relative;
  flex: 1;
  container-type: size;
  overflow: hidden;
  cursor: grab;
  touch-action: none;
  user-select: none;
}

.shadow {
  position: absolute;
  top: calc(50% + 31cqmin);
  left: calc(50% - 42cqmin);
  width: 84cqmin;
  height: 18cqmin;
  background: radial-gradient(closest-side, #0000003d, transparent);
}

.controls {
  display: flex;
  flex-wrap: wrap;
  justify-content: center;
  gap: 0.5rem 1.25rem;
  padding: 0.5rem 0.75rem 0.875rem;
}

.folding { display: flex; align-items: center; gap: 0.5rem }
.folding input { width: 8rem }
.fold { min-width: 4.5rem }

#viewport.carrying { cursor: grabbing }
#viewport:focus-visible { outline-offset: -6px; border-radius: 1rem }
.hint { padding-inline: 1rem; text-align: center; color: var(--foreground); opacity: 0.75 }

.segmented, .folding button { background: var(--card); box-shadow: 0 1px 3px #0000001a }
.controls [aria-pressed="true"] { background: var(--foreground); color: var(--background) }

@media (max-width: 44rem) {
  .hint { display: none }
}
