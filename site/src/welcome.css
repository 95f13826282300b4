.welcome {
  display: grid;
  grid-template-columns: repeat(auto-fit, minmax(min(22rem, 100%), 1fr));
  gap: 2rem 4rem;
  align-content: center;
  align-items: center;
  min-height: 100dvh;
  padding: 2rem max(1.25rem, 50vw - 30rem);
  background: var(--paper);
}

.mark { width: 3rem; height: 3rem; color: var(--primary-text) }
h1 { font-size: clamp(2rem, 1.4rem + 2.4vw, 3rem); line-height: 1.1 }
ol { display: grid; gap: 0.6rem; padding-inline-start: 1.9rem; font-size: 1.05rem }
li::marker { color: var(--primary-text); font-family: var(--font-tab); font-weight: 700 }
