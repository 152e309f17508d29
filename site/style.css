@import "stet/look";

@palette { color: #5eead4; gray: cool }

:root {
  --font-sans: ui-rounded, "Segoe UI", Helvetica, Arial, sans-serif;

  /* draw/colors.stet has each of these too, by the same name. */
  --corner: #ffd166;
  --near-miss: #ff7d9c;
  --path: #5eead4;
  --call: #c4b0ff;
  --too-late: #a3a7b0;
  --text: #eef1fb;
  --quiet: #9aa5c7;

  --backdrop: #0b0f1d;
  --surface: #141a2e;
  --line: #2a3352;
}

html, body, .game { background: var(--backdrop) }

/* The rows follow the screen and never the words, so nothing moves during a round. They use svh,
   which also stays the same when a phone's address bar comes and goes. */
.game {
  display: grid;
  grid-template:
    "top top" auto
    "room panel" minmax(20rem, 1fr)
    "map close-up" clamp(10rem, 27svh, 17rem)
    / minmax(0, 1fr) 19.5rem;
  gap: 0.75rem;
  max-width: 100rem;
  min-height: min(100svh, max(64vw, 52rem), 64rem);
  margin: 0 auto;
  padding: 0.75rem 1rem;
}

.game > header {
  grid-area: top;
  display: flex;
  flex-wrap: wrap;
  align-items: center;
  gap: 0.5rem;
}

h1 { margin: 0 auto 0 0; font-size: 1.45rem }
h1 em {
  padding: 0.1em 0.3em 0 0;
  border: solid var(--corner);
  border-width: 3px 3px 0 0;
  color: var(--corner);
  font-style: normal;
}

.week { display: flex; gap: 0.3rem }
.week button {
  flex: 1;
  gap: 0.1rem 0.4rem;
  border: 1px solid transparent;
  background: var(--surface);
  color: var(--quiet);
}
.week button:hover { color: white }
.week [aria-current="true"] { border-color: var(--path); color: white }

/* A canvas takes its size from its box, so that its own pixels can't push the layout about. */
.picture { position: relative; overflow: hidden }
.picture canvas { position: absolute; inset: 0; width: 100%; height: 100% }

.room { grid-area: room; border-radius: 0.9rem }
.map { grid-area: map }
.map .picture { min-height: 6.75rem }
.close-up { grid-area: close-up }

/* However the room is scaled, the screen on its wall ends by 68% of the way down. */
.paused {
  position: absolute;
  top: 72%;
  left: 50%;
  translate: -50%;
  margin: 0;
  padding: 0.2em 0.9em;
  border: 2px solid var(--path);
  border-radius: 1em;
  background: var(--backdrop);
  color: white;
  font-size: clamp(0.9rem, 4vmin, 1.8rem);
  font-weight: 700;
  line-height: 1.2;
}

figure {
  display: grid;
  grid-template-rows: auto 1fr;
  gap: 0;
  margin: 0;
  overflow: hidden;
  border-radius: 0.9rem;
  background: var(--surface);
}
figcaption {
  display: flex;
  flex-wrap: wrap;
  align-items: baseline;
  gap: 0 1rem;
  margin: 0;
  padding: 0.45rem 0.9rem;
  color: #c3cbe4;
  font-size: 0.8rem;
}
figcaption h2 { margin: 0 auto 0 0 }

.gold { color: var(--corner) }
.pink { color: var(--near-miss) }
.teal { color: var(--path) }
.violet { color: var(--call) }
.gray { color: var(--too-late) }

.stars { color: #3a4568; letter-spacing: 0.08em; line-height: 1 }
.stars .earned { color: var(--corner) }

.panel {
  grid-area: panel;
  display: flex;
  flex-direction: column;
  gap: 0.9rem;
  contain: size;
  padding: 1.1rem;
  border-radius: 0.9rem;
  background: var(--surface);
  font-variant-numeric: tabular-nums;
}

/* This scrolls only if a large font has left it too little room. */
.report { flex: 1; display: flex; flex-direction: column; gap: 0.6rem; overflow-y: auto; color: #c3cbe4; font-size: 1rem }
.report > * { margin: 0 }
.report .stars { font-size: 1.9rem }
.report :where(b, .headline):not(.gold, .pink, .teal) { color: white }
.headline { font-size: 1.6rem; font-weight: 700; line-height: 1.15; letter-spacing: -0.02em }

h2 { color: var(--quiet); font-size: 0.78rem; letter-spacing: 0.1em; text-transform: uppercase }

.topline { display: flex; flex-wrap: wrap; justify-content: space-between; align-items: baseline; column-gap: 0.5em }
.topline h2 { margin: 0 }
.report .call { padding-inline: 0.4em; border-radius: 0.3em; background: var(--call); color: var(--backdrop); letter-spacing: 0; text-transform: none }
.overtime { color: var(--call); font-size: 0.85em; line-height: 1.2 }

.best { margin: 0; color: var(--quiet); font-size: 0.85rem }

.figures {
  display: grid;
  grid-template-columns: repeat(3, 1fr);
  gap: 0;
  margin: 0;
  padding-top: 0.8rem;
  border-top: 1px solid var(--line);
}
.figures > div { display: block }
.figures dt { color: var(--quiet); font-size: 0.8rem }
.figures dd { margin: 0; font-size: 1.6rem; font-weight: 700; line-height: 1.2 }
#watching { color: var(--near-miss) }
#adjustments { color: var(--path) }

/* The second row is always there, so that the big button stays under the pointer. */
.controls { display: grid; grid-template: 4.5rem 2.5rem / 1fr 1fr; gap: 0.6rem }
.controls button { height: 100% }
.controls button:not(.big) { border-color: var(--line); background: #1d2540 }
.controls button:not(.big):is(:hover, [aria-pressed="true"]) { border-color: var(--path) }
.controls [aria-pressed="true"] { color: var(--path) }
.across { grid-column: 1 / -1 }
.controls .overtime { align-self: center; margin: 0; font-size: 0.9em; text-align: center }

.big {
  grid-column: 1 / -1;
  border-radius: 0.8rem;
  box-shadow: 0 4px 0 #1c8576;
  font-size: 1.25rem;
  font-weight: 700;
  touch-action: none;
  user-select: none;
  -webkit-user-select: none;
}
.big.held { translate: 0 4px; box-shadow: 0 0 1.5rem #5eead466 }
.big:is(:disabled, [aria-disabled="true"]) { background: var(--line); color: #c3cbe4; box-shadow: none; opacity: 1 }

.help { width: min(38rem, 94vw); max-width: none; background: var(--surface); font-size: 0.95rem }
.help h2 { outline: none }
.help .headline { color: white }
.help li + li { margin-top: 0.6rem }

/* Buttons are 40 pixels each way, and the header's borrow that from the gaps around them. */
button { min-width: 2.5rem; min-height: 2.5rem }
.game > header { margin-block: -0.25rem }

/* This makes room for the line with the best score. */
@media (height < 52rem) {
  .report:where(:has(+ .best)) { gap: 0.25rem; font-size: 0.9rem; line-height: 1.3 }
}

/* The close-up goes underneath, where it may have to be scrolled to. All the rest is the stage. */
@media (width <= 64rem), (height < 36rem) {
  .game {
    --stage: min(100svh, max(36rem, 50vw));
    --gap: 0.75rem;
    grid-template:
      "top top" auto
      "room panel" minmax(7rem, 1fr)
      "map panel" minmax(min(32svh, 11.5rem), auto)
      "close-up close-up" 11rem
      / minmax(0, 1fr) 19.5rem;
    gap: var(--gap);
    min-height: calc(var(--stage) + 11rem + var(--gap));
    padding: var(--gap);
  }
  .game > header { margin: 0 }
  .week button { flex-direction: column; height: auto; padding: 0.25rem 0.5rem; font-size: 0.8rem; line-height: 1.2 }
}

/* A tighter panel, which scales with its type. */
@media (width <= 46rem), (height < 45rem) {
  .panel { gap: 0.45em; padding: 0.8em; font-size: clamp(0.82rem, 2.35svh, 1rem) }
  .report { gap: 0.3em; font-size: 1em; line-height: 1.3 }
  .report h2 { font-size: 0.8em; letter-spacing: 0.05em }
  .report .headline, .report .stars, .figures dd { font-size: 1.4em }
  .best, .figures dt { font-size: 0.85em; line-height: 1.3 }
  .figures { padding-top: 0.4em }
  .controls { grid-template-rows: 3.6em 2.5rem; gap: 0.5em }
  .controls button { padding-inline: 0.25rem }
  .big { font-size: 1.25em }
}

/* A short screen's header is one tight row, and so is a small phone's. */
@media (height < 36rem), (width <= 46rem) and (height < 48rem) {
  .game > header { flex-wrap: nowrap; gap: 2px }
  h1 { flex: 1 1 0; min-width: min-content; font-size: clamp(0.65rem, 4vw - 1rem, 1.2rem); line-height: 1.15 }
  h1 em { display: inline-block; padding-top: 0; border-width: 1px 1px 0 0 }
  .week { gap: 2px }
  .week button { padding: 0; font-size: 0.75rem }
  figcaption { padding: 0.1rem 0.6rem; font-size: 0.72rem; line-height: 1.4 }
  figcaption h2 { font-size: 1em }
}

/* Sideways, the panel has the screen's whole height. */
@media (height < 36rem) and (width >= 40rem) {
  .game {
    --gap: 0.25rem;
    grid-template-areas: "top panel" "room panel" "map panel" "close-up close-up";
    grid-template-columns: minmax(0, 1fr) min(44%, 19.5rem);
  }
  .panel { font-size: clamp(0.82rem, min(4svh, 2.1vw), 1rem) }
}

/* Upright, it's one column, and the room takes the height that's left. */
@media (width < 40rem), (width <= 46rem) and (height >= 36rem) {
  .game {
    --stage: min(100svh, 52vw + 35.5rem);
    --gap: 0.25rem;
    grid-template:
      "top" auto
      "room" minmax(7rem, 1fr)
      "map" minmax(min(20svh, 10rem), auto)
      "panel" clamp(14rem, 36svh, 17.5rem)
      "close-up" 11rem
      / minmax(0, 1fr);
  }
  .panel { gap: 0.3em; padding: 0.5em 0.7em; font-size: clamp(0.8rem, min(2svh, 3.7vw), 0.95rem) }
  .report { flex-flow: row wrap; align-content: start; align-items: center; gap: 0.15em 0.6em }
  .report > :not(.headline, .stars) { width: 100% }
  .report .headline, .report .stars, .figures dd { font-size: 1.25em }
  .figures { display: flex; justify-content: space-between; padding-top: 0.2em }
  .figures > div { display: flex; align-items: baseline; gap: 0.4em }
  .controls { order: -1; grid-template-rows: 3.4em 2.5rem }
  .controls:has(> :only-child) { grid-template-rows: 3.4em; margin-bottom: 0.5em }
  .controls:has(> .overtime) { grid-template-rows: 3.4em 1.6em }
}

/* A tall phone has room for the days in a row of their own. */
@media (width <= 46rem) and (height >= 48rem) {
  .game { --gap: 0.5rem }
  h1 { font-size: 1.2rem }
  .week { order: 1; width: 100% }
}

/* High contrast replaces the page's colors, but not the map's. So a star that isn't earned is hollow,
   and the legend's marks keep their colors, on a dark backing like the map. */
@media (forced-colors: active) {
  .stars { color: inherit }
  .stars > :not(.earned) { position: relative; visibility: hidden }
  .stars > :not(.earned)::before { content: "☆"; position: absolute; visibility: visible }
  .map figcaption b { forced-color-adjust: none; border-radius: 0.2em; background: var(--backdrop); box-shadow: 0 0 0 0.15em var(--backdrop) }
  .map figcaption b:not([class]) { color: var(--text) }
}
