.controls {
  display: grid;
  grid-template-columns: repeat(4, minmax(0, 1fr));
  gap: 0.9rem 2.5rem;
  padding: 0.8rem 1.25rem 1rem;
}

.control { display: grid; grid-template-rows: auto 1fr; gap: 0.35rem; align-items: center; }
.caption { display: flex; justify-content: space-between; align-items: baseline; font-weight: 600; }
.caption small { font-weight: 400; color: var(--muted-foreground); }
.stepper { display: grid; grid-template-columns: auto minmax(0, 1fr) auto; gap: 0.35rem; }
.stepper input { min-width: 0; width: 100%; text-align: end; font-weight: 600; }
.segmented { display: flex; width: 100%; }
.segmented button { flex: 1; }
input[type="range"] { width: 100%; }

@media (max-width: 70rem) {
  .controls { grid-template-columns: repeat(2, minmax(0, 1fr)); }
}

@media (max-width: 38rem) {
  .controls { grid-template-columns: minmax(0, 1fr); }
}
