@import "stet/look";

@palette { color: #d9531e; gray: warm }

:root { --radius: 0.5rem; --spotlight: #fffefb; --table: #e9e4da }

@media (prefers-color-scheme: dark) {
  :root { --spotlight: #6a655f; --table: #38342f }
}

main h2 {
  font-size: 0.75rem;
  font-weight: 700;
  letter-spacing: 0.06em;
  text-transform: uppercase;
  color: var(--muted-foreground);
}

/* On a wide screen the settings, the model and the pattern are side by side, and fill the window. */
.app {
  display: grid;
  grid-template: auto minmax(0, 1fr) / minmax(0, 1fr);
  height: 100dvh;
}

.top {
  display: flex;
  align-items: center;
  gap: 0.375rem;
  padding: 0.5rem 1rem;
  border-bottom: 1px solid var(--border);
}

h1 {
  display: flex;
  align-items: center;
  gap: 0.5rem;
  margin: 0 auto 0 0;
  font-size: 1.05rem;
}

h1 svg { flex: none; width: 1.5rem; height: 1.5rem; color: var(--primary) }

.workshop {
  display: grid;
  grid-template: minmax(0, 1fr) / 20rem minmax(0, 4fr) minmax(0, 3fr);
}

.settings {
  display: flex;
  flex-direction: column;
  min-height: 0;
  border-inline-end: 1px solid var(--border);
}

.output {
  display: grid;
  grid-template: minmax(18rem, 1fr) / minmax(0, 1fr);
  gap: 1rem;
  padding: 1rem;
  border-inline-start: 1px solid var(--border);
  overflow-y: auto;
}

@media (max-width: 66rem) {
  .app { height: auto }

  .workshop { grid-template: auto auto / 20rem minmax(0, 1fr) }
  .workshop > .stage { height: 80dvh; min-height: 28rem }
  .settings { max-height: max(80dvh, 28rem) }

  .output {
    grid-column: 1 / -1;
    grid-template-rows: min(100vw, 32rem);
    border-top: 1px solid var(--border);
    border-inline-start: 0;
  }
}

@media (max-width: 44rem) {
  .workshop { grid-template: none / minmax(0, 1fr) }
  .workshop > .stage { order: -1; height: 64dvh }
  .settings { max-height: none; border: 0 }
  .top { gap: 0.125rem; padding-inline: 0.625rem }
  h1 { font-size: 0.8rem; line-height: 1.1 }

  /* The foot of the screen has the fields and the keyboard, so a toast goes over the model. */
  .toasts:not(dialog *) { --toasts-inset: 20dvh 1rem auto auto }
}

/* The settings panels share these. */
.panel {
  display: flex;
  flex-direction: column;
  gap: 0.625rem;
  padding: 1rem;
  overflow-y: auto;
}

.panel > h2:not(:first-child) { margin-top: 0.75rem }

.fields {
  display: grid;
  grid-template-columns: repeat(2, minmax(0, 1fr));
  gap: 0.5rem;
}

.fields.three { grid-template-columns: repeat(3, minmax(0, 1fr)) }

.hint { font-size: 0.8rem; color: var(--muted-foreground) }

.choice {
  flex-direction: column;
  gap: 0.25rem;
  height: auto;
  padding: 0.5rem;
  border: 1px solid var(--border);
  background: var(--card);
}

.choice[aria-pressed="true"] {
  border-color: var(--primary);
  box-shadow: 0 0 0 1px var(--primary);
  color: var(--primary-text);
}

.settings [role="tablist"] { flex: none; padding-inline: 0.5rem }
.settings [role="tab"] { flex: 1; justify-content: center }
