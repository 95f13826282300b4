.tally { display: grid; gap: 0.3rem; font-size: 0.9rem }
.scale { position: relative; display: flex; gap: 2px; height: 0.45rem; border-radius: 1rem; background: var(--accent) }
.scale i { border-radius: 1rem }
.for { background: var(--success-mark) }
.against { background: var(--destructive) }

/* A majority reaches past this mark. */
.scale::after { content: ""; position: absolute; inset: -3px calc(50% - 1px); background: var(--foreground) }

.conditions { display: grid; gap: 1rem; margin: 0; padding: 0; list-style: none }
.conditions li { display: grid; grid-template-columns: auto 1fr; gap: 0.6rem }
.conditions li > div { display: grid; gap: 0.15rem }
.conditions :global(svg) { width: 1.35rem; height: 1.35rem; color: var(--muted-foreground) }
.conditions .met :global(svg) { color: var(--success) }
.bridge { font-size: 0.9rem }
