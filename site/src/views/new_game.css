h2 { margin-bottom: 0.5rem; font-size: 1.5rem; outline: none; }
