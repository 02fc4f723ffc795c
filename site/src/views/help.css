.help { width: min(36rem, 100vw - 1rem); background: var(--sheet); color: var(--ink); }
h2 { font-size: 1.5rem; text-align: center; outline: none; }
p { margin-top: 0.7rem; }
.example { display: flex; justify-content: center; gap: 2%; }
