@import "stet/look";

/* The colors are those of a sunburst guitar on old manuscript paper. */
@palette { color: #b4501e; gray: warm }

:root {
  --font-heading: "Iowan Old Style", "Palatino Linotype", Palatino, Georgia, "Liberation Serif", serif;
  --font-tab: ui-monospace, "SF Mono", Menlo, Consolas, "DejaVu Sans Mono", monospace;
  --paper: color-mix(in srgb, var(--warning-soft) 40%, var(--card));
  --radius: 0.6rem;
  --string-height: 1.35rem;
}

hgroup { overflow-wrap: anywhere }
h1 { font-size: clamp(1.6rem, 1.2rem + 1.4vw, 2.2rem) }
h2 { font-size: 1.3rem }
.brand { font-family: var(--font-heading); font-size: 1.15rem }
.short-form { max-width: 28rem }
.wide-form { max-width: none }

.sign-in { width: 100%; max-width: 24rem; margin-inline: auto }
.signed-out { visibility: hidden }
.sign-in-again { width: 26rem; border: 0; background: none; box-shadow: none }
.sign-in-again[open] { display: grid; gap: 1rem }
.sign-in-again > .row { order: -1 }
.sign-in-again::backdrop { background: var(--background) }
fieldset[name=code] { display: contents }

/* A tab is always drawn on paper. */
.paper { display: grid; grid-template-columns: minmax(0, 1fr); gap: 0.6rem; padding: 1rem 1.25rem; border: 1px solid var(--border); border-radius: var(--radius); background: var(--paper) }
.paper > .row { --gap: 0.9rem }
@media (max-width: 40rem) { .paper { padding: 0.75rem } }

.fields { display: grid; grid-template-columns: repeat(auto-fit, minmax(9.5rem, 1fr)); gap: 1rem; align-items: start }

/* These color the notes that a correction takes out, and those that it puts in. */
.before { --change: var(--destructive) }
.after { --change: var(--success) }

/* This is for what someone has typed at length. */
.written { white-space: pre-wrap; overflow-wrap: anywhere }
