.far { fill: light-dark(#bcd9d8, #17333d); }
.near { fill: light-dark(#cfe2d6, #142b30); }
.turbine { fill: light-dark(white, #40626f); }
.arch { fill: light-dark(#ebebe1, #22363c); }
.deck { fill: light-dark(#3a4f57, #52686f); }
