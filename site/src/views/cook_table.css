section { grid-column: 1; overflow: hidden; padding: 0.5rem 1rem; background: var(--background); }
