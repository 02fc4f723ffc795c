aside { display: grid; gap: 0.75rem; padding: 0.9rem 1rem 1rem; outline: none; }
aside, h2 { scroll-margin-top: var(--top-bar-room); }
h2 { font-size: 1.5rem; }
h3 { font-size: 1.15rem; }
h3 small { color: var(--soft-ink); font: 0.78rem var(--font-sans); }
.key { font-size: 0.74rem; text-align: center; }

.cook, .apprentice {
  display: grid;
  grid-template-columns: auto 1fr auto;
  align-items: center;
  gap: 0.35rem;
  padding: 0.5rem;
  border-radius: 10px;
  background: var(--paper);
  font-size: 0.82rem;
  line-height: 1.3;
}

.apprentice { grid-template-columns: auto 1fr; }
.lineage { grid-column: 1 / -1; padding-top: 0.35rem; border-top: 1px solid var(--rule); text-align: center; }
