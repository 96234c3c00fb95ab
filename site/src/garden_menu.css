.choice { display: grid; padding-block: 4px; line-height: 1.35 }
small { color: var(--faint-ink) }
