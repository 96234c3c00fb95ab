.tools {
  display: flex;
  gap: 2px;
  padding: 3px;
  border-radius: var(--radius);
  background: var(--bed);
}

.tools button { flex: auto; min-width: 0; padding-inline: 0 }
.tools button[aria-pressed="true"] { background: var(--sun); color: var(--dusk) }

.hint { margin: -2px 0; color: var(--faint-ink); font-size: 0.93em; text-align: center }
.objection { color: var(--sun) }

@media (max-width: 900px) {
  /* The hint keeps one height, so that nothing moves under a finger when it changes. */
  .hint { min-height: 2lh }
}

@media (max-width: 640px) {
  .tools button {
    flex-direction: column;
    gap: 2px;
    height: auto;
    padding-block: 6px;
    font-size: 11px;
  }
}
