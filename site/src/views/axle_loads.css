.reading { display: grid; gap: 0.3rem; }
.reading[data-part="whole"] { border-top: 3px double var(--border); padding-top: 0.6rem; }
.line { display: flex; justify-content: space-between; align-items: baseline; gap: 0.5rem; }
h3 { font-size: 1em; font-weight: 600; margin: 0; }
.load { font-size: 1.25rem; line-height: 1.2; white-space: nowrap; }
small { color: var(--muted-foreground); }
