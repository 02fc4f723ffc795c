.errands { display: flex; gap: 0.5rem; }
.errands:empty { display: none; }
button { flex: 1; }
button:not(.primary) { background: var(--paper); border-color: var(--dark-bamboo); }
button:not(.primary):hover { background: var(--rule); }
