/* A field needs room for a finger, so on a phone a wide bar scrolls sideways. */
div.editor {
  --string-height: 1.75rem;
  grid-template-columns: repeat(auto-fit, minmax(calc(var(--steps) * 2rem), 1fr));
  padding-inline-end: 1px;
  padding-bottom: 2px;
  overflow-x: auto;
}

/* A container query can't read --steps, so the frame's em is the width that one bar needs. */
.frame { container: editor / inline-size; font-size: calc(var(--steps) * 2rem + 1.5rem) }
.scroll-hint { display: none; align-items: center; gap: 0.4rem; margin: 0 0 0.5rem; font-size: 0.85rem; font-weight: 600; color: var(--primary-text) }

/* Every bar fades out at the edge, over what's only padding once it's scrolled to its end. */
@container editor (width < 1em) {
  .scroll-hint { display: flex }
  div.editor { padding-inline-end: 1.5rem; scroll-padding-inline-end: 1.5rem; mask-image: linear-gradient(to left, transparent, black 1.5rem) }
}

.has-tools { --heading-height: 2rem }
@media (pointer: coarse) { .has-tools { --heading-height: 2.6rem } }
.bar-tools { position: absolute; top: 0.15rem; left: 4.4rem; display: flex; gap: 0.3rem }

/* These have to fit beside "Inserted", above a bar of six steps. */
.bar-tools :global(button) { padding-inline: 0.45rem; border: 1px solid var(--input); font: 500 0.75rem var(--font-sans) }

input {
  place-self: center;
  width: 100%;
  max-width: 2.2rem;
  min-width: 0;
  height: 1.5rem;
  min-height: 0;
  padding: 0;
  border: 0;
  border-radius: 0.35em;
  box-shadow: none;
  font: 600 1rem / 1 var(--font-tab);
  text-align: center;

  /* A dot on the string shows where a note can go. */
  background: radial-gradient(circle, var(--line) 2px, transparent 2.5px);
}

input.filled { background: var(--paper) }
input:hover, input:focus { background: var(--selected) }
input.changed { outline: 1.5px dashed var(--success); outline-offset: -3px }
input.changed.filled { outline: 0; background: var(--success); color: var(--paper) }
input.filled[aria-invalid] { background: var(--destructive); color: var(--paper) }
.editor input:focus { outline: 2px solid var(--ring); outline-offset: 1px }

.legend { max-width: none; display: flex; flex-wrap: wrap; gap: 0.2rem 1rem; font-size: 0.85rem; color: var(--muted-foreground) }
