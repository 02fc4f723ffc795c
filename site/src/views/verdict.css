aside { display: grid; gap: 0.6rem; padding: 0.9rem 1rem 1rem; }
h2 { color: var(--bad); font-size: 1.9rem; }
h3 { font-size: 1.05rem; }
.remark { font-family: var(--font-heading); }
q { font-size: 1.1rem; font-style: italic; }
.sums { display: grid; grid-template-columns: 1fr; gap: 0.15rem; margin: 0; }
.sums div { display: flex; justify-content: space-between; gap: 1rem; }
dt, dd { margin: 0; color: inherit; font: inherit; }
.total { padding-top: 0.2rem; border-top: 1px solid var(--ink); font: bold 1.25rem var(--font-heading); }

.award {
  display: flex;
  align-items: center;
  gap: 0.5rem;
  padding: 0.3rem 0.5rem;
  border-radius: 10px;
  background: var(--paper);
  font-size: 0.85rem;
}
