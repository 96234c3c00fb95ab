ul { margin: 0 -6px; padding: 0; list-style: none; outline: none }
li { margin: 0; padding: 0 6px; border-radius: 6px }
.marked { background: var(--edge) }
.marked .name { color: var(--sun) }

label { display: flex; align-items: center; gap: 8px; min-height: 28px; font-weight: 400 }

.summary { line-height: 1.1 }
.blend { flex: none }

/* The press itself turns the switch then, so it mustn't be the start of a scroll. */
.blend.mid-gesture { touch-action: none }

.name { flex: none; width: 5.4em; white-space: nowrap }
.pace { flex: none; width: 2.9em; color: var(--faint-ink); font-variant-numeric: tabular-nums; text-align: end }
.nothing { margin: 6px 0; color: var(--faint-ink) }
