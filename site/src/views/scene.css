.scroller { overflow-x: auto; }

.scene {
  position: relative;
  background: linear-gradient(light-dark(#a9d3e4, #0c1c2b), light-dark(#eef5ee, #21424f) 65%);
  user-select: none;
}

@media screen {
  .scene { min-width: 60rem; }
}

.scene > svg { display: block; width: 100%; }
text { text-anchor: middle; }

.measure path { fill: none; stroke: var(--ink); stroke-opacity: 0.45; }
.measure text { fill: var(--ink); font-size: 13px; }

.weight { fill: var(--ink); }
.weight text { fill: var(--card); font-size: 14px; font-weight: 600; }

/* A handle reaches from its label down to the road, so the vehicle itself can be grabbed. */
.handle {
  position: absolute;
  top: 25%;
  bottom: 25%;
  width: 9%;
  translate: -50%;
  display: flex;
  flex-direction: column;
  align-items: center;
  cursor: ew-resize;
  touch-action: none;
  outline: none;
}

.handle span {
  display: flex;
  align-items: center;
  gap: 0.3rem;
  padding: 0.2rem 0.65rem;
  border-radius: 1rem;
  background: #c8421b;
  box-shadow: 0 2px 6px rgb(0 0 0 / 0.25);
  color: white;
  font-weight: 600;
  white-space: nowrap;
  transition: scale 120ms;
}

.handle::after { content: ""; height: 48%; border-left: 2px dotted #c8421b; }
.handle:hover span { scale: 1.07; }
.handle:focus-visible span { outline: 2px solid var(--ink); outline-offset: 2px; }
