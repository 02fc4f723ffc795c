.track { stroke: #b9a071; stroke-width: 2.5; stroke-dasharray: 2 7; stroke-linecap: round; }
.road { --tone: #94742f; }
.road.alike { --tone: #4d8452; }
.road.unalike { --tone: #c4432d; }
.road circle { fill: var(--tone); stroke: var(--sheet); stroke-width: 2; }
.road text { fill: white; font-size: 12px; font-weight: bold; }
.paving { stroke: var(--tone); stroke-width: 7; opacity: 0.6; }
.walkers { stroke: var(--sheet); stroke-width: 4; stroke-dasharray: 0 24; stroke-linecap: round; }

.town { cursor: pointer; outline: none; }
.halo { fill: #fffdf5; opacity: 0; transition: opacity 0.15s; }
.town:hover .halo { opacity: 0.6; }
.town[aria-pressed="true"] .halo { opacity: 0.9; stroke: var(--bad); stroke-width: 2; }
.town:focus-visible .halo { opacity: 0.9; stroke: var(--ink); stroke-width: 3; }
.house { stroke: #6b533c; stroke-linejoin: round; }
.plot { fill: var(--sheet); stroke: var(--dark-bamboo); stroke-width: 2; stroke-dasharray: 4 3; }
.basket { fill: #fdf3d8; stroke: var(--dark-bamboo); stroke-width: 4; }
.shuttered .basket { fill: #cfc5b2; }
.served { scale: 0.85; }
.name, .liking { paint-order: stroke; stroke: #f3ecd2; stroke-width: 5; stroke-linejoin: round; }
.name { font: bold 17px var(--font-heading); }
.liking { font-size: 12.5px; font-style: italic; }

.tag rect { fill: var(--sheet); stroke: var(--dark-bamboo); }
.tag text { font-size: 12.5px; font-weight: bold; }
.ready .tag rect { fill: var(--ink); stroke: none; }
.shuttered .tag rect { fill: var(--bad); stroke: none; }
.ready .tag text, .shuttered .tag text { fill: white; }

.badge rect { stroke: var(--sheet); }
.badge text { font-size: 10.5px; font-weight: bold; }
.apprentice rect { fill: var(--good); }
.apprentice text { fill: white; }
.retiring rect { fill: #f5c242; }

@media (prefers-reduced-motion: no-preference) {
  .walkers { animation: walk 2.4s linear infinite; }
  .served { animation: serve 0.5s cubic-bezier(0.3, 1.8, 0.6, 1); }
}

@keyframes walk { to { stroke-dashoffset: -24; } }
@keyframes serve { from { scale: 0; } }
