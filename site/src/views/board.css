.board { overflow: hidden; }
.board > header { display: flex; flex-wrap: wrap; align-items: center; gap: 0.4rem 1.5rem; min-height: 3.3rem; padding: 0.3rem 1rem; }
.news { flex: 1 1 18rem; font: italic 1.02rem/1.25 var(--font-heading); }
.picture { display: block; margin: 0; padding: 0; }
