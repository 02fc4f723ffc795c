.bars {
  display: grid;
  grid-template-columns: auto minmax(0, 1fr) 2.2em;
  align-items: center;
  gap: 0 0.3rem;
  font-size: 0.82rem;
}

svg { width: 100%; }
b { text-align: end; font-variant-numeric: tabular-nums; }
.amount { stroke-width: 6; }
.taste { fill: var(--ink); stroke: var(--sheet); stroke-width: 0.6; }
