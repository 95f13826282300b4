aside { --gap: 1.1rem }

.ballot, .choices { display: grid; gap: 0.5rem }
.choices { grid-template-columns: 1fr 1fr }
.ballot p { font-size: 0.8rem; text-align: center }
.support[aria-pressed=true] { background: var(--success); color: var(--card) }
.oppose[aria-pressed=true] { background: var(--destructive); color: var(--card) }

/* Where the vote comes below the tabs, its buttons stay at the foot of the screen, above any nav. */
@media screen and (width < 60rem) {
  .choices {
    position: fixed;
    z-index: 5;
    inset: auto 0 0;
    padding: 0.5rem 1rem;
    border-top: 1px solid var(--border);
    background: var(--card);
  }

  :global(main):has(.choices) { padding-bottom: 6rem }
  :global(html):has(.choices) { scroll-padding-bottom: 9rem }
}

@media screen and (max-width: 40rem) { .choices { bottom: calc(3.5rem + env(safe-area-inset-bottom)) } }

.sides, .moderation { display: grid; gap: 0.6rem; padding-top: 1rem; border-top: 1px solid var(--border) }
.sides { grid-template-columns: 1fr 1fr; font-size: 0.9rem }
.set-aside { font-size: 0.9rem }
:is(.sides, .set-aside) h3 { font: 600 0.75rem var(--font-sans); letter-spacing: 0.06em; text-transform: uppercase; color: var(--muted-foreground) }
:is(.sides, .set-aside) ul { margin: 0; padding: 0; list-style: none; overflow-wrap: anywhere }
:is(.sides, .set-aside) :is(li, p) { margin-top: 0.3rem }
