.shell-skin { fill: light-dark(#fdfefe, #d5e0e4); stroke: light-dark(#6f8b96, #eef5f7); stroke-width: 0.07; }
.zone { fill: var(--zone); fill-opacity: 0.75; stroke: #a8740c; stroke-width: 0.05; }
.balance circle { fill: white; stroke: #16303a; stroke-width: 0.08; }
.balance path { fill: #16303a; }
.steel { fill: light-dark(#29414b, #7c95a0); }
.paint { fill: var(--paint); }
.glass { fill: #cfeaf3; }
.stripe { fill: white; }
.beacon { fill: #ffc83d; }
.tyre { fill: #141d21; stroke: light-dark(#141d21, #5b7079); stroke-width: 0.05; }
.hub { fill: #b9c6cb; }
.spokes { stroke: #29414b; stroke-width: 0.09; }
.block { fill: light-dark(#5b4bb0, #9a8bf0); stroke: white; stroke-width: 0.05; }
