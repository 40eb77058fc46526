#extremes { display: grid; grid-template-columns: minmax(0, 1fr); gap: 0.4rem; margin-top: 0.4rem; }
h3 { margin: 0; font-size: 1em; }
