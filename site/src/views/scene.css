.scroller { overflow-x: auto; }

.scene {
  position: relative;
  background: linear-gradient(light-dark(#a9d3e4, #0c1c2b), light-dark(#eef5ee, #21424f) 65%);
  user-select: none;
}

@media screen {
  .scene { min-width: 60rem; }
}

.scene > svg { display: block; width: 100%; }
text { text-anchor: middle; }

.measure path { fill: none; stroke: var(--ink); stroke-opacity: 0.45; }
.measure text { fill: var(--ink); font-size: 13px; }

.weight { fill: var(--ink); }
.weight text { fill: var(--card); font-size: 14px; font-weight: 600; }

/* A handle reaches from its label down to the road, so the vehicle itself can be grabbed. */
.handle {
  position: absolute;
  top: 25%;
  bottom: 25%;
  width: 9%;
  translate: -50%;
  display: flex;
  flex-direction: column;
  align-items: center;
  cursor: ew-resize;
  touch-action: none;
  outline: none;
}

.handle span {
  display: flex;
  align-items: center;
  gap: 0.3rem;
  padding: 0.2rem 0.65rem;
  border-radius: 1rem;
  background: #c8421b;
  box-shadow: 0 2px 6px rgb(0 0 0 / 0.25);
  color: white;
  font-weight: 600;
  white-space: nowrap;
  transition: scale 120ms;
}

.handle::after { content: ""; height: 48%; border-left: 2px dotted #c8421b; }
.handle:hover span { scale: 1.07; }
.handle:focus-visible span { outline: 2px solid var(--ink); outline-offset: 2px; }

/* These float in the sky, so that nothing moves when a warning appears in the middle of a drag. */
.hint, .hazard {
  position: absolute;
  z-index: 1;
  inset: 0.4rem 0.4rem auto;
  width: fit-content;
  margin: 0 auto;
  padding: 0.3rem 0.8rem;
  border-radius: 0.5rem;
  color: var(--ink);
  line-height: 1.25;
  text-align: center;
  pointer-events: none;
}

.hint mark { padding-inline: 0.25rem; border-radius: 0.25rem; background: #f5c466; color: #16303a; }
.hazard { background: #b3261e; color: white; font-weight: 600; }

@media (max-width: 42rem) {
  .hint, .hazard { padding-block: 0.15rem; font-size: 0.75rem; font-weight: 400; }
}
