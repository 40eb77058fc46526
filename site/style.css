@import "stet/look";

@palette { color: #0f6674 }

/* This has what the views share. Each view's own styles are beside it. */
:root {
  --paper: light-dark(#edf1f1, #0b1316);
  --ink: light-dark(#16303a, #e2edf0);
  --zone: #f2b134;
  --paint: #e4572e;
  --pass: light-dark(#12795b, #55d1a4);
  --doubt: light-dark(#8f5e00, #f5c466);
  --fail: light-dark(#bf2f25, #ff8d80);
  font-variant-numeric: tabular-nums;
}

html, body { background: var(--paper); }

main {
  display: grid;
  grid-template-columns: minmax(0, 1fr);
  gap: 0.9rem;
  max-width: 96rem;
  margin: 0 auto;
  padding: 0.9rem clamp(0.6rem, 2vw, 1.5rem) 2rem;
}

.masthead, .panel > header {
  display: flex;
  flex-wrap: wrap;
  justify-content: space-between;
  align-items: center;
  gap: 0.5rem 1rem;
}

.masthead h1 { margin: 0; font-size: 1.35rem; }
.masthead p { margin: 0; }
.masthead .row > button:not(.ghost) { background: var(--card); border: 1px solid var(--border); }
.masthead .row > button:not(.ghost):hover { border-color: var(--primary-text); }

.stage, .panel {
  background: var(--card);
  border: 1px solid var(--border);
  border-radius: 0.8rem;
  break-inside: avoid;
}

.stage { position: relative; overflow: hidden; }
.panel { display: flex; flex-direction: column; gap: 0.7rem; min-width: 0; padding: 0.8rem 1.25rem 1.1rem; }
.bench small { overflow-wrap: anywhere; }
.panel tr { --row-background: var(--card); }
.panel > header { min-height: 2rem; }
.panel h2 { margin: 0; font-size: 1.05rem; }
.panel p { margin: 0; }

.passing { color: var(--pass); }
.doubtful { color: var(--doubt); }
.failing { color: var(--fail); }

.input { padding-inline-end: 0.7rem; }

dialog.editor { width: 44rem; max-width: calc(100vw - 1rem); }
dialog.editor.wide { width: 54rem; }
.editor h3 { margin: 0; font-size: 1rem; }
.editor input { width: 100%; min-width: 0; }
.editor footer { justify-content: end; align-items: center; }

/* Enter applies a form from anywhere in it, so a refusal has to show however it's scrolled. */
.editor footer:has(.mistake) { position: sticky; bottom: 0; background: var(--card); box-shadow: 0 2rem var(--card); }
.editor:has(.mistake) { scroll-padding-bottom: 10rem; }

.mistake { flex: 1 1 14rem; margin: 0; font-weight: 600; }
.fields { display: grid; grid-template-columns: repeat(auto-fit, minmax(7.5rem, 1fr)); gap: 0.6rem 0.8rem; align-items: start; }
.zone-fields { display: grid; grid-template-columns: 1fr 1fr auto; gap: 0.8rem; align-items: end; }

.bench { display: grid; grid-template-columns: minmax(19rem, 1fr) 2fr minmax(19rem, 1fr); gap: 0.9rem; }

@media (max-width: 70rem) {
  .bench { grid-template-columns: 1fr 1fr; }
}

@media (max-width: 42rem) {
  .bench { grid-template-columns: minmax(0, 1fr); }
}

@media screen {
  .paper-only { display: none; }
}

@media print {
  .screen-only { display: none !important; }

  /* Without its arrow, a heading that sorts is only words. */
  .panel th svg { display: none; }

  /* Browsers leave out backgrounds, and the gauges, the legend and the warning are made of them. */
  main { print-color-adjust: exact; }

  /* Half a row would be a route without its verdict, or a bridge without its limits. */
  tr, li { break-inside: avoid; }

  /* Chromium miscounts the height of a grid that runs over many sheets, and the next panel then
     covers the last routes. */
  main { display: block; }
  main > :not(.masthead) { margin-top: 0.9rem; }

  /* Paper doesn't scroll, so a table has to wrap to fit. */
  .panel td { white-space: normal; overflow-wrap: anywhere; }
}
