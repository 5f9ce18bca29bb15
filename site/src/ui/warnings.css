/* Its height is fixed, so that the pattern above it doesn't jump as warnings come and go. */
.checks { display: flex; flex-direction: column; gap: 0.5rem; height: 9rem; overflow-y: auto }

p, button { display: flex; flex: none; align-items: baseline; gap: 0.5rem; text-align: start }
button { justify-content: start; overflow-wrap: anywhere; white-space: normal }
button:hover { text-decoration: underline }
.checks :global(svg) { flex: none; translate: 0 0.15em }
