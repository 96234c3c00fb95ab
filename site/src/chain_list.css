ul { margin: 0 -6px; padding: 0 6px; list-style: none; outline: none }
li { display: flex; align-items: center; gap: 3px; margin: 0; padding-block: 5px }
li + li { border-top: 1px solid var(--edge) }
li > svg { flex: none; width: 40px; margin-inline: -3px 3px }

.about { flex: 1; min-width: 0 }
.about p { margin: 0; line-height: 1.3; white-space: nowrap }
.state { color: var(--faint-ink); font-size: 0.83em; font-variant-numeric: tabular-nums }
.nothing { margin: 6px 0; color: var(--faint-ink) }

select {
  flex: none;
  width: 58px;
  min-height: 0;
  height: 28px;
  padding: 0 0 0 8px;
  font-size: 0.93em;
}

button { color: var(--faint-ink) }
button[aria-pressed="true"] { background: var(--edge); color: var(--sun) }
