.now { display: grid; grid-template-columns: minmax(0, 1fr) auto; gap: 0 8px; align-items: center }
p { margin: 0; white-space: nowrap }

.chord {
  height: 42px;
  overflow: hidden;
  font: 30px / 42px var(--font-heading);
  text-overflow: ellipsis;
}

.chord.long { font-size: 19px }

.power, .notes { color: var(--faint-ink); font-size: 0.9em; font-variant-numeric: tabular-nums }
.power b { color: var(--sun); font-size: 1.15em; font-weight: 600 }
.notes { grid-column: 1 / -1; height: 1lh; word-spacing: 0.4em }

.meter {
  display: flex;
  grid-column: 1 / -1;
  height: 8px;
  margin-top: 8px;
  overflow: hidden;
  border-radius: 4px;
  background: var(--dusk);
}
