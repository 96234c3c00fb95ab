.stage {
  position: relative;
  aspect-ratio: 2;
  overflow: hidden;
  border-radius: var(--radius);
  user-select: none;
}

.stage > :global(svg) { position: absolute; inset: 0; width: 100%; height: 100% }

#field { cursor: crosshair; touch-action: none; outline: none }
.cursor { display: none; fill: none; stroke: #fff; stroke-width: 5; stroke-dasharray: 14 8 }
#field:focus-visible .cursor { display: block }
