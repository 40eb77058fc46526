.reading { display: grid; margin-bottom: 0.3rem; gap: 0.05rem; }
.reading[data-part="whole"] { border-top: 3px double var(--border); padding-top: 0.6rem; }
.line { display: flex; justify-content: space-between; align-items: baseline; gap: 0.5rem; }
h3 { font-size: 1em; font-weight: 600; margin: 0; }
.load { font-size: 1.25rem; line-height: 1.2; white-space: nowrap; }
.spread, .range { text-align: end; }
small { color: var(--muted-foreground); }
small.failing { color: var(--fail); }

.gauge { position: relative; height: 0.55rem; margin-block: 0.3rem; border-radius: 0.3rem; background: var(--paper); }
.gauge span { position: absolute; inset-block: 0; }
.excess { border-radius: 0.3rem; background: var(--fail); }
.borne { border-radius: 0.3rem 0 0 0.3rem; background: var(--primary-text); }

/* The padding makes a thin tick wide enough to point at. */
.gauge .tick {
  inset-block: -0.22rem;
  width: 8px;
  padding-inline: 3px;
  translate: -50%;
  background: var(--ink) content-box;
}

.gauge .least { padding-inline: 2px; background-color: var(--zone); }

/* The bracket hangs below the ticks, so that its ends aren't taken for limits. */
.gauge:has(.bracket) { margin-bottom: 0.6rem; }
.gauge .bracket {
  inset-block: 0 -0.5rem;
  min-width: 2px;
  border-bottom: 0.22rem solid var(--range);
  background: color-mix(in srgb, var(--range) 45%, transparent);
  --range: light-dark(#6a3fd0, #bba6ff);
}
