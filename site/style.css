@import "stet/look";

@palette { color: #b23a26; gray: warm }

:root {
  --font-heading: "Iowan Old Style", "Palatino Linotype", Palatino, Georgia, "Liberation Serif", serif;
  --radius: 10px;
  --ink: #43301f;
  --soft-ink: #715c47;
  --paper: #f7efdd;
  --sheet: #fffbf1;
  --rule: #e2d3b3;
  --bamboo: #dcb671;
  --dark-bamboo: #a67c3d;
  --good: #35713f;
  --bad: #b23a26;
}

/* Enough to clear the top bar, which wraps to more rows as the window narrows. */
:root { --top-bar-room: 7rem; }
@media (max-width: 28rem) { :root { --top-bar-room: 9.5rem; } }
@media (max-width: 19rem) { :root { --top-bar-room: 12rem; } }
@media (max-height: 15rem) { :root { --top-bar-room: 0.5rem; } }

html, body { background: var(--paper); }
h1, h2, h3 { font-family: var(--font-heading); }
p, h1, h2, h3 { margin: 0; }
svg text { fill: var(--ink); }

.sheet {
  background: var(--sheet);
  border: 1px solid var(--rule);
  border-radius: 14px;
}

.note { color: var(--soft-ink); font-size: 0.82rem; }
.gain { color: var(--good); }
.loss { color: var(--bad); }

/* On a phone a picture scrolls sideways, since its words would be too small if it shrank. */
.scroller { overflow-x: auto; }
.scroller > svg { display: block; width: 100%; min-width: 38rem; text-anchor: middle; user-select: none; }
.legend { padding: 0.5rem 1rem; }
