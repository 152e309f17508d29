@import "stet/look";

@palette { color: #5eead4; gray: cool }

:root {
  --font-sans: ui-rounded, "Segoe UI", Helvetica, Arial, sans-serif;
  --corner: #ffd166;
  --near-miss: #ff7d9c;
  --path: #5eead4;
  --night: #0b0f1d;
  --surface: #141a2e;
  --line: #2a3352;
  --quiet: #9aa5c7;
}

html, body, .game { background: var(--night) }

.game {
  display: grid;
  grid-template:
    "top top" auto
    "room panel" minmax(25rem, 1fr)
    "map close-up" clamp(10rem, 27dvh, 17rem)
    / minmax(0, 1fr) 19.5rem;
  gap: 0.75rem;
  max-width: 100rem;
  min-height: min(100dvh, 64vw, 64rem);
  margin: 0 auto;
  padding: 0.75rem 1rem;
}

.game > header {
  grid-area: top;
  display: flex;
  flex-wrap: wrap;
  align-items: center;
  gap: 0.5rem;
}

h1 { margin: 0 auto 0 0; font-size: 1.45rem }
h1 em {
  padding: 0.1em 0.3em 0 0;
  border: solid var(--corner);
  border-width: 3px 3px 0 0;
  color: var(--corner);
  font-style: normal;
}

/* A canvas takes its size from its box, so that its own pixels can't push the layout about. */
.picture { position: relative; overflow: hidden }
.picture canvas { position: absolute; inset: 0; width: 100%; height: 100% }

.room { grid-area: room; border-radius: 0.9rem }
