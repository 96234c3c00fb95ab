.stage {
  position: relative;
  aspect-ratio: 2;
  overflow: hidden;
  border-radius: var(--radius);
  user-select: none;
}

.stage > :global(svg) { position: absolute; inset: 0; width: 100%; height: 100% }
