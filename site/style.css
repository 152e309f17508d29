@import "stet/look";

@palette { color: #5eead4; gray: cool }

:root {
  --font-sans: ui-rounded, "Segoe UI", Helvetica, Arial, sans-serif;
  --corner: #ffd166;
  --near-miss: #ff7d9c;
  --path: #5eead4;
  --night: #0b0f1d;
  --surface: #141a2e;
  --line: #2a3352;
  --quiet: #9aa5c7;
}

html, body, .game { background: var(--night) }

.game {
  display: grid;
  grid-template:
    "top top" auto
    "room panel" minmax(25rem, 1fr)
    "map close-up" clamp(10rem, 27dvh, 17rem)
    / minmax(0, 1fr) 19.5rem;
  gap: 0.75rem;
  max-width: 100rem;
  min-height: min(100dvh, 64vw, 64rem);
  margin: 0 auto;
  padding: 0.75rem 1rem;
}

.game > header {
  grid-area: top;
  display: flex;
  flex-wrap: wrap;
  align-items: center;
  gap: 0.5rem;
}

h1 { margin: 0 auto 0 0; font-size: 1.45rem }
h1 em {
  padding: 0.1em 0.3em 0 0;
  border: solid var(--corner);
  border-width: 3px 3px 0 0;
  color: var(--corner);
  font-style: normal;
}

.week { display: flex; gap: 0.3rem }
.week button {
  flex: 1;
  gap: 0.1rem 0.4rem;
  border: 1px solid transparent;
  background: var(--surface);
  color: var(--quiet);
}
.week button:hover { color: white }
.week [aria-current="true"] { border-color: var(--path); color: white }

/* A canvas takes its size from its box, so that its own pixels can't push the layout about. */
.picture { position: relative; overflow: hidden }
.picture canvas { position: absolute; inset: 0; width: 100%; height: 100% }

.room { grid-area: room; border-radius: 0.9rem }
.map { grid-area: map }
.close-up { grid-area: close-up }

/* However the room is scaled, the screen on its wall ends by 68% of the way down. */
.paused {
  position: absolute;
  top: 72%;
  left: 50%;
  translate: -50%;
  margin: 0;
  padding: 0.2em 0.9em;
  border: 2px solid var(--path);
  border-radius: 1em;
  background: var(--night);
  color: white;
  font-size: clamp(0.9rem, 4vmin, 1.8rem);
  font-weight: 700;
  line-height: 1.2;
}

figure {
  display: grid;
  grid-template-rows: auto 1fr;
  gap: 0;
  margin: 0;
  overflow: hidden;
  border-radius: 0.9rem;
  background: var(--surface);
}
figcaption {
  display: flex;
  flex-wrap: wrap;
  align-items: baseline;
  gap: 0 1rem;
  margin: 0;
  padding: 0.45rem 0.9rem;
  color: #c3cbe4;
  font-size: 0.8rem;
}
figcaption h2 { margin: 0 auto 0 0 }

.gold { color: var(--corner) }
.pink { color: var(--near-miss) }
.teal { color: var(--path) }

.stars { color: #3a4568; letter-spacing: 0.08em; line-height: 1 }
.stars .earned { color: var(--corner) }

.panel {
  grid-area: panel;
  display: flex;
  flex-direction: column;
  gap: 0.9rem;
  padding: 1.1rem;
  border-radius: 0.9rem;
  background: var(--surface);
  font-variant-numeric: tabular-nums;
}

.report { flex: 1; display: flex; flex-direction: column; gap: 0.6rem; color: #c3cbe4; font-size: 1rem }
.report > * { margin: 0 }
.report .stars { font-size: 1.9rem }
.report :where(b, .headline):not(.gold, .pink, .teal) { color: white }
.headline { font-size: 1.6rem; font-weight: 700; line-height: 1.15; letter-spacing: -0.02em }

h2 { color: var(--quiet); font-size: 0.78rem; letter-spacing: 0.1em; text-transform: uppercase }

.best { margin: 0; color: var(--quiet); font-size: 0.85rem }

.figures {
  display: grid;
  grid-template-columns: repeat(3, 1fr);
  gap: 0;
  margin: 0;
  padding-top: 0.8rem;
  border-top: 1px solid var(--line);
}
.figures > div { display: block }
.figures dt { color: var(--quiet); font-size: 0.8rem }
.figures dd { margin: 0; font-size: 1.6rem; font-weight: 700; line-height: 1.2 }
#watching { color: var(--near-miss) }
#adjustments { color: var(--path) }

/* The second row is always there, so that the big button stays under the pointer. */
.controls { display: grid; grid-template: 4.5rem 2.5rem / 1fr 1fr; gap: 0.6rem }
.controls button { height: 100% }
.controls button:not(.big) { border-color: var(--line); background: #1d2540 }
.controls button:not(.big):is(:hover, [aria-pressed="true"]) { border-color: var(--path) }
.controls [aria-pressed="true"] { color: var(--path) }
.across { grid-column: 1 / -1 }

.big {
  grid-column: 1 / -1;
  border-radius: 0.8rem;
  box-shadow: 0 4px 0 #1c8576;
  font-size: 1.25rem;
  font-weight: 700;
  touch-action: none;
  user-select: none;
  -webkit-user-select: none;
}
.big.held { translate: 0 4px; box-shadow: 0 0 1.5rem #5eead466 }
.big:is(:disabled, [aria-disabled="true"]) { background: var(--line); color: #c3cbe4; box-shadow: none; opacity: 1 }

.help { width: min(38rem, 94vw); max-width: none; background: var(--surface); font-size: 0.95rem }
.help h2 { outline: none }
.help .headline { color: white }
.help li + li { margin-top: 0.6rem }

@media (max-width: 64rem) {
  .game {
    grid-template:
      "top top" auto
      "room panel" minmax(14rem, 1fr)
      "map panel" 11.5rem
      "close-up close-up" 11rem
      / minmax(0, 1fr) 19.5rem;
  }
  .week button { flex-direction: column; height: auto; min-width: 0; padding: 0.25rem 0.5rem; font-size: 0.8rem }
}

@media (max-width: 46rem) {
  .game {
    grid-template: "top" auto "room" auto "map" 10rem "panel" auto "close-up" 13rem / minmax(0, 1fr);
    gap: 0.5rem;
    padding: 0.6rem 0.5rem;
  }
  h1 { font-size: 1.2rem }
  .week { order: 1; width: 100% }
  .room { aspect-ratio: 960 / 500 }
  .panel { gap: 0.5rem; padding: 0.75rem }
  .report { flex: 1 0 7.6rem; gap: 0.25rem; font-size: 0.9rem }
  .report .stars { font-size: 1.3rem }
  .headline { font-size: 1.15rem }
  .figures { padding-top: 0.4rem }
  .figures dd { font-size: 1.2rem }
  .controls { order: -1; grid-template-rows: 3.4rem 2.5rem }
  .controls:has(> :only-child) { grid-template-rows: 3.4rem; margin-bottom: 0.5rem }
}
