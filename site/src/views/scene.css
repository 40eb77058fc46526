.scene {
  position: relative;
  container-type: inline-size;
  background: linear-gradient(light-dark(#a9d3e4, #0c1c2b), light-dark(#eef5ee, #21424f) 65%);
  user-select: none;
}

.scene > svg { display: block; width: 100%; }
text { text-anchor: middle; }

.measure path { fill: none; stroke: var(--ink); stroke-opacity: 0.45; }
.measure text { fill: var(--ink); font-size: 13px; }

.weight { fill: var(--ink); }
.weight text { fill: var(--card); font-size: 14px; font-weight: 600; }

/* A handle reaches from its label down to the road, so the vehicle itself can be grabbed. */
.handle {
  position: absolute;
  bottom: 4.8cqw;
  height: calc(7.8cqw + 1.6rem);
  width: max(9%, 3.5rem);
  translate: -50%;
  display: flex;
  flex-direction: column;
  align-items: center;
  cursor: ew-resize;
  touch-action: pan-y pinch-zoom;
  outline: none;
}

.handle span {
  display: flex;
  align-items: center;
  gap: 0.3rem;
  padding: 0.2rem 0.65rem;
  border-radius: 1rem;
  background: #c8421b;
  box-shadow: 0 2px 6px rgb(0 0 0 / 0.25);
  color: white;
  font-weight: 600;
  white-space: nowrap;
  transition: scale 120ms;
}

.handle::after { content: ""; height: 4.6cqw; border-left: 2px dotted #c8421b; }
.handle:hover span { scale: 1.07; }
.handle:focus-visible span { outline: 2px solid var(--ink); outline-offset: 2px; }

/* These float in the sky, so that nothing moves when a warning appears in the middle of a drag. */
.hint, .hazard {
  position: absolute;
  z-index: 1;
  inset: 0.4rem 0.4rem auto;
  width: fit-content;
  margin: 0 auto;
  padding: 0.3rem 0.8rem;
  border-radius: 0.5rem;
  color: var(--ink);
  line-height: 1.25;
  text-align: center;
  pointer-events: none;
}

.hint mark { padding-inline: 0.25rem; border-radius: 0.25rem; background: #f5c466; color: #16303a; }
.hazard { background: #b3261e; color: white; font-weight: 600; }

@media (max-width: 70rem) {
  .scene { padding-top: 2.4rem; }
}

/* On a phone the picture's figures would be too small to read, and the panels below have them. */
@media (max-width: 42rem) {
  .scene { padding-top: 4.2rem; }
  .measure, .weight { display: none; }
  .hint, .hazard { padding-block: 0.15rem; font-size: 0.75rem; font-weight: 400; }
}
