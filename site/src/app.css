.game {
  display: grid;
  grid-template-columns: minmax(0, 1fr);
  gap: 0.75rem;
  max-width: 90rem;
  margin: 0 auto;
  padding: 0 1rem 1.5rem;
  background: none;
  color: var(--ink);
}

main {
  display: grid;
  grid-template-columns: minmax(0, 1fr) 22.5rem;
  gap: 0.75rem;
  align-items: start;
}

.board { overflow: hidden; }
.board > header { display: flex; flex-wrap: wrap; align-items: center; gap: 0.4rem 1.5rem; min-height: 3.3rem; padding: 0.3rem 1rem; }
.news { flex: 1 1 18rem; font: italic 1.02rem/1.25 var(--font-heading); }

@media (max-width: 60rem) {
  .game { padding-inline: 0.5rem; }
  main { grid-template-columns: minmax(0, 1fr); }
}
