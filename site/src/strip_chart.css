.forecast { padding-block: 6px 4px }

.summary {
  overflow: hidden;
  white-space: pre;
  text-overflow: ellipsis;
  font-variant-numeric: tabular-nums;
}

.summary b { margin-inline-end: 0.4em; color: var(--ink); font-weight: 600 }
.summary em { margin-inline-start: 0.6em }

.chart { display: grid; grid-template-columns: 24px minmax(0, 1fr); margin-top: 3px }

.window {
  position: relative;
  overflow: hidden;
  border-left: 2px solid var(--sun);
  background: var(--dusk);
  cursor: pointer;
}

.window:focus-visible { outline: 2px solid var(--sun); outline-offset: 2px }
.needle { position: absolute; inset-block: 0; border-left: 1px solid var(--ink) }

/* The three lanes are for the chords' names, the chains' tones and the total power. */
.paper, .legend { display: grid; grid-template: 22px 122px 20px / minmax(0, 1fr) }
@media (max-height: 700px) {
  .paper, .legend { grid-template-rows: 22px 92px 16px }
}

.paper { will-change: translate }
.paper svg { width: 100%; height: 100% }

.legend, .times { color: var(--faint-ink); font-size: 11px }
.legend div, .times, ol { position: relative }
.legend span { position: absolute; translate: 0 -50% }
.times { grid-column: 2; height: 17px }
.times span { position: absolute; translate: -50% }

ol { margin: 0; padding: 0; list-style: none; background: var(--edge) }

/* A name that doesn't fit wraps to a second line, where it's hidden. */
li {
  position: absolute;
  display: flex;
  flex-wrap: wrap;
  height: 22px;
  margin: 0;
  overflow: hidden;
  border-right: 1px solid var(--dusk);
  font-size: 11.5px;
  line-height: 22px;
  white-space: nowrap;
}

li::before { content: ""; width: 3px; height: 22px }

path { vector-effect: non-scaling-stroke }
.rule { stroke: var(--edge) }
.ribbons polygon { fill: currentColor; opacity: 0.9 }
.ribbons path { stroke: currentColor; opacity: 0.45 }
.total { fill: var(--sun); opacity: 0.35 }
