.steamer { display: block; width: 100%; max-height: max(34rem, 100vh - 11rem); font-size: 12px; text-anchor: middle; }
.rim { fill: #ebcf94; stroke: var(--dark-bamboo); stroke-width: 7; }
.cloth { fill: #fdf6e3; stroke: var(--dark-bamboo); stroke-width: 3; }
.plate { fill: white; stroke: #6f97b5; stroke-width: 2.5; }
.ring { fill: none; stroke: var(--rule); stroke-width: 1.5; }
.ring-label { fill: var(--soft-ink); paint-order: stroke; stroke: #fdf6e3; stroke-width: 8; }
.spoke { stroke: var(--bamboo); stroke-dasharray: 2 4; }
.teaching { stroke: var(--dark-bamboo); stroke-width: 1.8; opacity: 0.8; }
.name { font: bold 15px var(--font-heading); }
.matriarch { font: bold 14px var(--font-heading); paint-order: stroke; stroke: white; stroke-width: 5; }
.legend { text-align: center; }

@media (prefers-reduced-motion: no-preference) {
  .served { animation: set-down 0.45s cubic-bezier(0.3, 1.8, 0.6, 1) backwards; }
}

@keyframes set-down { from { scale: 0; } }
