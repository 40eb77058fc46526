.levers { display: grid; grid-template-columns: repeat(auto-fit, minmax(min(28rem, 100%), 1fr)); gap: 1rem 2rem; }
h3 { margin: 0 0 0.4rem; font-size: 1em; }
dl { display: grid; grid-template-columns: 7.5rem minmax(0, 1fr); gap: 0.3rem 0.6rem; margin: 0; }
dt { color: var(--muted-foreground); }
dd { margin: 0; }
strong { white-space: nowrap; }
