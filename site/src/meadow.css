.meadow {
  background: radial-gradient(120% 150% at 15% 0%, #b3c468, #7fa653 45%, #55884b);
  stroke-linecap: round;
}

.plot { fill: rgb(40 70 30 / 0.13) }
.grass { fill: none; stroke: rgb(36 80 40 / 0.24); stroke-width: 1.6 }
.wildflowers { stroke-width: 5; opacity: 0.85 }
.pond { fill: #5fa3ad; stroke: #c9cf8e; stroke-width: 7 }
.lilies { stroke: #8cc072; stroke-width: 17 }
.tree-shadow { fill: rgb(20 45 35 / 0.3) }
