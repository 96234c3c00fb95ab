.wind { display: grid; grid-template-columns: 64px 1fr; gap: 4px 14px; align-items: center }
header { grid-column: 1 / -1 }

.vane { grid-row: span 2; width: 64px; cursor: grab; touch-action: none }
.dial { fill: var(--dusk); stroke: var(--edge); stroke-width: 2 }
.mark { stroke: var(--faint-ink); stroke-width: 2 }
.needle { fill: var(--sun) }

label { display: flex; align-items: center; gap: 8px; color: var(--faint-ink); font-weight: 400 }
label span { flex: none; width: 4.4em }
