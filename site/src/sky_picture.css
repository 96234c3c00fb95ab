.sky { position: absolute; inset: 0; pointer-events: none }

.sky svg {
  position: absolute;
  inset: -100% auto auto -100%;
  width: 200%;
  max-width: none;
  height: 200%;
  will-change: translate;
}

.shadow { fill: url(#shadow); opacity: 0.45 }
.shadow.haze { opacity: 0.1 }
.shadow.storm { opacity: 0.55 }

.vapor.haze { fill: url(#vapor-haze) }
.vapor.cumulus { fill: url(#vapor-cumulus) }
.vapor.storm { fill: url(#vapor-storm) }
.body { opacity: 0.86 }
.veils { opacity: 0.34 }
.veil.haze { opacity: 0.6 }
.body.haze { opacity: 0.36 }

.mark rect { fill: var(--sun) }
.outline { stroke: #fff; stroke-width: 14 }
.inside { fill: #222 }

.crown { stop-color: #fff }
.flank { stop-color: #e9eff9; stop-opacity: 0.92 }
.rim { stop-color: #b9c9e2; stop-opacity: 0 }
.haze .crown { stop-opacity: 0.6 }
.haze .flank, .haze .rim { stop-color: #fffaf0 }
.haze .flank { stop-opacity: 0.3 }
.storm .crown { stop-color: #919cbd }
.storm .flank { stop-color: #5c678c }
.storm .rim { stop-color: #3c4568 }
