aside { --gap: 1.1rem }

.ballot { display: grid; grid-template-columns: 1fr 1fr; gap: 0.5rem }
.ballot p { grid-column: 1 / -1; font-size: 0.8rem; text-align: center }
.support[aria-pressed=true] { background: var(--success); color: var(--card) }
.oppose[aria-pressed=true] { background: var(--destructive); color: var(--card) }

.sides, .moderation { display: grid; gap: 0.6rem; padding-top: 1rem; border-top: 1px solid var(--border) }
.sides { grid-template-columns: 1fr 1fr; font-size: 0.9rem }
.set-aside { font-size: 0.9rem }
:is(.sides, .set-aside) h3 { font: 600 0.75rem var(--font-sans); letter-spacing: 0.06em; text-transform: uppercase; color: var(--muted-foreground) }
:is(.sides, .set-aside) ul { margin: 0; padding: 0; list-style: none; overflow-wrap: anywhere }
:is(.sides, .set-aside) :is(li, p) { margin-top: 0.3rem }
