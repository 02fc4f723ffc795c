.errands { display: flex; gap: 0.5rem; }
.errands:empty { display: none; }
button { flex: 1; }
