svg { width: 100%; max-height: 24rem }
.ring { fill: var(--card); stroke: var(--border); stroke-width: 6 }
.string { stroke: var(--ring); stroke-linecap: round; opacity: 0.6 }

/* A wider, unseen line makes a thin one easy to point at. */
.reach { stroke: transparent; stroke-width: 16 }
a:hover .string, a:focus .string { opacity: 1 }

.peg { fill: var(--foreground); stroke: var(--paper); stroke-width: 3 }
text { fill: var(--foreground); font-size: 16px; dominant-baseline: middle }
.me .peg, .me text { fill: var(--primary-text); font-weight: 700 }

@media (max-width: 40rem) { text { font-size: 21px } }
