.blocks { display: flex; flex-direction: column; margin-inline: -0.5rem }
.blocks button { justify-content: start; padding-inline: 0.5rem }
.title { flex: 1; text-align: start; overflow: hidden; text-overflow: ellipsis; white-space: nowrap }

.heading { display: flex; align-items: center; gap: 0.25rem; margin: -0.375rem -0.375rem 0 }
.heading h2 { flex: 1; margin: 0 }

textarea { min-height: 3.5rem; max-height: 12rem }

.font-bold { font-weight: 800 }
.font-plain { font-weight: 400 }
.font-serif { font-family: serif; font-weight: 700 }
.font-mono { font-family: monospace; font-weight: 400 }

.way-up { font-weight: 700 }
.symbol { width: 1.125rem; height: 1.125rem; fill: currentColor }
