.game {
  display: grid;
  grid-template-columns: minmax(0, 1fr);
  gap: 0.75rem;
  /* This is as wide as the page can be with the whole map still in the window. */
  max-width: clamp(70rem, 160vh + 8.5rem, 105rem);
  margin: 0 auto;
  padding: 0 1rem 1.5rem;
  background: none;
  color: var(--ink);
}

main {
  display: grid;
  grid-template-columns: minmax(0, 1fr) 22.5rem;
  gap: 0.75rem;
  align-items: start;
}

@media (max-width: 60rem) {
  .game { padding-inline: 0.5rem; }
  main { grid-template-columns: minmax(0, 1fr); }
}
