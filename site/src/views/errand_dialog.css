.errand { width: min(54rem, 100vw - 1rem); max-width: none; background: var(--paper); color: var(--ink); }
.errand.single { width: min(26rem, 100vw - 1rem); }
h2 { font-size: 1.5rem; outline: none; }
h2 + .note { margin: 0.2rem 0 0.8rem; }
.terms { margin-bottom: 0.6rem; }
.offers { display: grid; grid-template-columns: repeat(auto-fill, minmax(14.5rem, 1fr)); gap: 0.75rem; }
.teachers { display: flex; flex-wrap: wrap; align-items: center; gap: 0.5rem; }
.teachers button { background: var(--sheet); }
.teachers [aria-pressed="true"] { border-color: var(--ink); box-shadow: 0 0 0 1.5px var(--ink); }
.teachers small { color: var(--soft-ink); font-weight: normal; }
footer { display: flex; flex-flow: row nowrap; align-items: center; justify-content: space-between; gap: 1rem; }
footer button { flex: none; }
