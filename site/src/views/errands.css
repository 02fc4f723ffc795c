.errands { display: flex; flex-wrap: wrap; gap: 0.5rem; }
.errands:empty { display: none; }
button { flex: 1 1 40%; white-space: nowrap; }
button:not(.primary) { background: var(--paper); border-color: var(--dark-bamboo); }
button:not(.primary):hover { background: var(--rule); }
