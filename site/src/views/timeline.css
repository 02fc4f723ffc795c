.timeline { grid-column: 1; padding: 0.6rem 1rem 1.5rem; }
header, .flavors { display: flex; flex-wrap: wrap; align-items: baseline; gap: 0 0.7rem; }
header { justify-content: space-between; margin-bottom: 0.4rem; }
h2 { font-size: 1.05rem; }
ul, ol, li { margin: 0; padding: 0; list-style: none; }
.flavors i { display: inline-block; width: 0.7em; height: 0.7em; margin-right: 0.3em; border-radius: 50%; }

/* A flavor's color is all that these show, so high contrast has to leave it alone. */
i { forced-color-adjust: none; }

ol { display: grid; grid-auto-flow: column; grid-auto-columns: minmax(0, 1fr); gap: 0.4%; }
ol li { position: relative; color: var(--soft-ink); font-size: 0.7rem; text-align: center; }
.bar { display: flex; flex-direction: column-reverse; height: 4.5rem; overflow: hidden; border-radius: 3px; border-bottom: 2px solid var(--bamboo); }
.now .bar { box-shadow: inset 0 0 0 2px var(--bad); }
.now .year { color: var(--bad); font-weight: bold; }
.landmark { position: absolute; top: 100%; left: 50%; translate: -50%; font-style: italic; white-space: nowrap; }

@media (max-width: 40rem) {
  .year { white-space: nowrap; }
  li:not(:nth-child(5n)) .year { visibility: hidden; }
  .landmark { width: min-content; font-size: 0.6rem; line-height: 1; white-space: normal; overflow-wrap: normal; }
}
