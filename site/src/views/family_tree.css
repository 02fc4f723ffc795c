svg { background: #faf4e4; }
.teaching { fill: none; stroke: var(--dark-bamboo); stroke-width: 2; stroke-linejoin: round; }
.outdated { stroke-dasharray: 4 4; }
.portrait { scale: 0.9; }
.retired .portrait { opacity: 0.55; }
.name { font: bold 16px var(--font-heading); }
.post { fill: var(--soft-ink); font-size: 11.5px; }
.apprentice .post { fill: var(--good); font-weight: bold; }
