.cards {
  display: grid;
  grid-template-columns: repeat(auto-fill, minmax(min(100%, 19rem), 1fr));
  gap: 1rem;
  padding: 0;
  list-style: none;
}

.card { position: relative; display: grid; grid-template-rows: 1fr; gap: 0.75rem; margin: 0; padding: 1rem; overflow-wrap: anywhere }
.card:hover { border-color: var(--ring) }
h3 { font-size: 1.15rem; line-height: 1.25 }
.card h3 + small { display: block; margin-top: 0.2rem }
h3 a { color: inherit; text-decoration: none }

/* The title's link covers its whole card. */
h3 a::after { content: ""; position: absolute; inset: 0; z-index: 1 }

.paper { --string-height: 1.05rem; padding: 0.25rem 0.75rem 0.5rem; border: 0 }
.remark { color: var(--muted-foreground) }
.remark b { display: flex; gap: 0.3rem; align-items: center; color: var(--primary-text); font-weight: 600 }
