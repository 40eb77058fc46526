h3 { margin: 0 0 0.4rem; font-size: 1em; }
