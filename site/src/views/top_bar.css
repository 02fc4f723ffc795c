header {
  position: sticky;
  top: 0;
  z-index: 5;
  display: flex;
  flex-wrap: wrap;
  align-items: center;
  gap: 0.25rem 1.5rem;
  margin-bottom: -0.6rem;
  padding: 0.6rem 0;
  background: var(--paper);
}

h1 { display: flex; align-items: center; gap: 0.5rem; font-size: 1.7rem; }
.figures { display: flex; gap: 1.75rem; margin: 0 0 0 auto; }
dt { color: var(--soft-ink); font-size: 0.68rem; letter-spacing: 0.08em; text-transform: uppercase; }
dd { margin: 0; font: bold 1.4rem/1.1 var(--font-heading); white-space: nowrap; }
dd small { font-size: 0.85rem; font-weight: normal; }
.tools, .turn { display: flex; gap: 0.4rem; }
.turn button { min-height: 2.6rem; }
.due { min-width: 3.4em; padding: 0.1rem 0.4rem; border-radius: 1rem; background: #0003; }

@media (max-width: 60rem) {
  header { justify-content: space-between; column-gap: 0.4rem; }
  h1 { min-width: 60%; font-size: 1.3rem; }
  .figures { gap: 0.6rem; margin: 0; }
  dt { letter-spacing: 0; }
  dd { font-size: 1rem; }
  dd small { display: none; }
}

/* In so short a window the bar would cover most of the page, so it scrolls away. */
@media (max-height: 15rem) {
  header { position: static; }
}
