.wire, .bypass { fill: none; stroke-linecap: round; stroke-linejoin: round }
.casing { stroke: #16261f; stroke-width: 11 }
.core { stroke: currentColor; stroke-width: 6 }

.footing { fill: rgb(15 35 25 / 0.35) }
.glass { fill: #0b1430 }
.sheen { fill: url(#sheen) }
.cells { stroke: rgb(190 215 255 / 0.3); stroke-width: 1.2 }
.frame { fill: none; stroke: currentColor; stroke-width: 4; transition: stroke 0.2s }
.loose { color: #aab4ae; opacity: 0.8 }

/* The current goes around a bypassed panel, so its loop lights up and its frame goes out. */
.bypass .casing { stroke-width: 3.5; opacity: 0.75; transition: stroke-width 0.2s }
.loop { stroke: currentColor; stroke-width: 0; transition: stroke-width 0.2s }
.diode { fill: #16261f; stroke: #16261f; stroke-width: 2; transition: fill 0.2s }
.bypassed .casing { stroke-width: 10 }
.bypassed .loop { stroke-width: 6 }
.bypassed .diode { fill: currentColor }
.bypassed .frame { stroke: #39445a }

.petals { fill: currentColor; stroke: #16261f; stroke-width: 1.5; transition: fill 0.3s }
.silent .petals { fill: #66736d }
.blossom circle { fill: #16261f }
.blossom text { fill: #fff8e6; font-size: 16px; font-weight: 700; text-anchor: middle }
