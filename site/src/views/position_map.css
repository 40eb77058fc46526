.map {
  --closed: light-dark(#faf6ee, #1b2326);
  --few: light-dark(#cfe8a9, #1d4a5a);
  --many: light-dark(#075a6b, #c6f08c);
}

/* The plot's height is fixed, or it would shift under the pointer as the panels beside it change. */
.chart {
  display: grid;
  grid-template: 18.5rem 1.3rem auto / auto 2.3rem minmax(0, 1fr);
  color: var(--muted-foreground);
}

.title { text-align: center; }
.title.upward { writing-mode: vertical-rl; rotate: 180deg; }
.across { grid-column: 3; }
.ticks { position: relative; }
.ticks small { position: absolute; white-space: nowrap; }
.ticks.upward small { right: 0.4rem; translate: 0 50%; }
.ticks.across small { top: 0.2rem; translate: -50%; }

/* The drawing is a whole number of pixels wide and isn't clipped, or a strip at its edge could be lost. */
.plot {
  position: relative;
  width: round(down, 100%, 1px);
  outline: 1px solid var(--border);
  cursor: crosshair;
  touch-action: manipulation;
  user-select: none;
}

.plot svg { position: absolute; width: 100%; height: 100%; overflow: visible; shape-rendering: crispEdges; }
.hatched { background: repeating-linear-gradient(135deg, var(--card) 0 4px, var(--border) 4px 6px); }

/* A strip may be far thinner than a pixel, so each has an outline that fills every pixel it touches.
   Chromium draws an outline of exactly one pixel as a hairline, which skips the smallest patches. */
.plot path { fill: currentColor; stroke-width: 1.1px; vector-effect: non-scaling-stroke; }
.plot path:not(.allowed) { stroke: currentColor; }

/* A browser that's zoomed out has less than one pixel to each of the page's. */
@media (resolution < 1x) {
  .plot path { stroke-width: 2.2px; }
}

@media (resolution < 0.5x) {
  .plot path { stroke-width: 4.4px; }
}

.allowed { color: var(--closed); }
.shade { color: color-mix(in oklch, var(--many) var(--depth), var(--few)); }

/* Yellow means a clamping zone, so these marks are violet, as the tolerances are on the gauges.
   They differ from the Open shade in lightness too, for those who can't tell the hues apart. */
.to-weigh { color: light-dark(#c0a0f5, #7448c8); }

.dot { touch-action: pinch-zoom; }

/* The dot is too small for a finger, so this takes the touches near it. It stays on the map. */
.pad {
  position: absolute;
  left: clamp(1.5rem, var(--across), 100% - 1.5rem);
  bottom: clamp(1.5rem, var(--upward), 100% - 1.5rem);
  width: 3rem;
  height: 3rem;
  translate: -50% 50%;
}

.here {
  position: absolute;
  left: var(--across);
  bottom: var(--upward);
  width: 1.1rem;
  height: 1.1rem;
  translate: -50% 50%;
  border: 3px solid white;
  border-radius: 50%;
  background: var(--paint);
  box-shadow: 0 1px 5px rgb(0 0 0 / 0.5);
}

.nothing {
  position: absolute;
  inset: 50% auto auto 50%;
  translate: -50% -50%;
  padding: 0.4rem 0.8rem;
  border-radius: 0.5rem;
  background: var(--card);
  text-align: center;
}

.legend { display: flex; flex-wrap: wrap; gap: 0.3rem 0.8rem; color: var(--muted-foreground); }
.legend small { display: flex; align-items: center; gap: 0.3rem; }
.legend .end { margin-inline-start: auto; }
.swatch { display: grid; width: 1.1rem; height: 0.85rem; outline: 1px solid var(--border); }
.swatch:not(.hatched) { background: currentColor; }

@media (max-width: 70rem) {
  .map { order: -1; grid-column: 1 / -1; }
}
