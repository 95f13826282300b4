.staff {
  --line: color-mix(in srgb, var(--input) 65%, var(--paper));
  isolation: isolate;
  display: grid;
  grid-template-columns: repeat(auto-fit, minmax(min(100%, var(--steps) * var(--step-width, 1.7rem)), 1fr));
  row-gap: 0.5rem;
  padding-inline-start: 1.5rem;
  direction: ltr;
  white-space: nowrap;
  font: 0.9rem / 1 var(--font-tab);
}

.bar { position: relative; padding-top: var(--heading-height, 1rem); background: var(--paper) }

/* These are the bar lines, with a fainter one for each beat. */
.bar::before {
  content: "";
  position: absolute;
  z-index: 1;
  pointer-events: none;
  inset: calc(var(--heading-height, 1rem) + var(--string-height) / 2) -1px calc(var(--string-height) / 2) 0;
  border-inline: 1px solid var(--muted-foreground);
  background: linear-gradient(to left, color-mix(in srgb, var(--line) 35%, transparent) 1px, transparent 0)
    0 0 / calc(100% / var(--beats));
}

.bar-heading { display: flex; gap: 0.5em; position: absolute; top: calc(var(--heading-height, 1rem) - 0.8rem); left: 0; font-size: 0.7rem; color: var(--muted-foreground) }
.inserted { color: var(--success) }
.removed { color: var(--destructive) }
.bar:has(.inserted) { background: color-mix(in srgb, var(--success) 10%, var(--paper)) }
.bar:has(.removed) { background: color-mix(in srgb, var(--destructive) 10%, var(--paper)) }

.string {
  position: relative;
  display: grid;
  grid-template-columns: repeat(var(--steps), minmax(0, 1fr));
  height: var(--string-height);
  background: linear-gradient(var(--line), var(--line)) center / 100% 1px no-repeat;
}

/* Each bar has the strings' names, but the bar before it covers them unless it begins a row. */
.string-name {
  position: absolute;
  z-index: -1;
  top: 50%;
  left: -1.4rem;
  translate: 0 -50%;
  font-size: 0.75rem;
  color: var(--muted-foreground);
}

/* The numbers shrink where a bar of sixteenths leaves them little room. */
.cell { container-type: inline-size; display: grid; place-content: center }
.cell b { padding: 0.12em; font-size: min(1em, 62cqi); border-radius: 0.3em; background: var(--paper); font-weight: 500 }
.cell b.long { padding-inline: 0.05em; font-size: min(1em, 52cqi) }
.playing { background: color-mix(in srgb, var(--ring) 25%, transparent) }
.playing:not(.changed) b { background: none; font-weight: 700 }

/* A dashed ring shows where the other version has a note. */
.changed { position: relative; z-index: 2 }
.changed b { background: var(--change); color: var(--paper); padding: 0.15em 0.3em; font-weight: 700 }
.changed:empty::after {
  content: "";
  width: 0.8rem;
  height: 0.8rem;
  border: 1.5px dashed var(--change);
  border-radius: 50%;
}

.setup { display: flex; flex-wrap: wrap; gap: 0.2rem 1.1rem; margin: 0; padding: 0; list-style: none }
.setup li { font-size: 0.85rem; color: var(--muted-foreground) }
