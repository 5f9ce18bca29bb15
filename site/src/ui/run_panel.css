.serials { flex: none; max-height: 18rem; padding: 2px; overflow-y: auto }
.choice { padding: 0.375rem 0.25rem; font-family: monospace; overflow-wrap: anywhere; white-space: normal }
.exported { flex-direction: row; background: var(--muted) }
.exported :global(svg) { flex: none }
input { min-width: 0 }
.count { grid-column: 1 / -1 }
