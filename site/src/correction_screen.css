.correction { overflow-wrap: anywhere; display: grid; gap: 1.5rem; grid-template-columns: minmax(0, 1fr); align-items: start }
.versions { --gap: 0.75rem; --step-width: 1.3rem }
.paper h2 { font-size: 1.05rem }
.changed-bar { --string-height: 1.1rem }
.changed-bar h2 { font-size: 0.95rem }
blockquote { margin: 0 0 0.5rem; border-inline-start: 3px solid var(--ring); font-size: 1.05rem; color: var(--foreground) }

@media (min-width: 60rem) {
  .correction { grid-template-columns: minmax(0, 1fr) 20rem; grid-template-rows: auto 1fr }
  .changed-bar { display: none }
  .vote { grid-area: 1 / 2 / span 2 }
}
