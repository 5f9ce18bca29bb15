.palette {
  display: flex;
  flex-wrap: wrap;
  justify-content: center;
  gap: 0.375rem;
  padding: 0.875rem 0.5rem 0;
}

.chip {
  flex-direction: column;
  gap: 0.125rem;
  height: auto;
  min-width: 4.25rem;
  padding: 0.4rem 0.5rem;
  border: 1px solid var(--border);
  border-radius: var(--radius);
  background: var(--card);
  box-shadow: 0 1px 3px #0000001a;
  font-size: 0.8rem;
  cursor: grab;
  touch-action: none;
}

.chip.file { cursor: pointer }
.chip:hover { border-color: var(--primary) }
.chip :global(svg) { width: 1.25rem; height: 1.25rem; color: var(--primary-text) }

.carried {
  position: fixed;
  z-index: 10;
  translate: -50% -130%;
  padding: 0.25rem 0.625rem;
  border-radius: 1rem;
  background: var(--foreground);
  color: var(--background);
  white-space: nowrap;
  pointer-events: none;
}

@media (max-width: 44rem) {
  .palette { flex-wrap: nowrap; gap: 0.25rem }

  .chip {
    flex: 1;
    justify-content: start;
    min-width: 0;
    padding-inline: 0.125rem;
    font-size: 0.7rem;
    line-height: 1.1;
    white-space: normal;
  }
}
