.other-changes { display: flex; flex-wrap: wrap; gap: 0.35rem; margin: 0; padding: 0; list-style: none }
.other-changes li { margin: 0; padding: 0.15rem 0.55rem; border-radius: var(--radius); background: var(--warning-soft); font-size: 0.9rem; font-weight: 600 }
