.offer { display: grid; align-content: start; gap: 0.45rem; padding: 0.8rem; }
h3 { font-size: 1.25rem; }
h3 small { color: var(--soft-ink); font: 0.78rem var(--font-sans); }
.sum { display: flex; align-items: center; justify-content: center; gap: 0.25rem; color: var(--soft-ink); }
.outcome { font: italic 1.05rem var(--font-heading); }
.outcome, .falls-free, .forecast, .refusal { text-align: center; }
.forecast > * { display: block; }
.forecast strong { font: bold 1.3rem var(--font-heading); }
