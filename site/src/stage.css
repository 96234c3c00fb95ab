.stage {
  /* A finger on the field can't scroll, so a strip of the screen is kept clear, either above and
     below it or on each side. The browser gives the field a touch that's near it too, so a strip
     has to be this wide for 44 pixels of it to scroll. */
  --strip: 60px;
  --between-strips: max(2 * (100svh - 2 * var(--strip)), 100vw - 2 * var(--strip));

  position: relative;
  width: min(100%, var(--between-strips), 2 * (100svh - 32px));
  margin-inline: auto;
  aspect-ratio: 2;
  overflow: hidden;
  border-radius: var(--radius);
  user-select: none;
}

.stage > :global(svg) { position: absolute; inset: 0; width: 100%; height: 100% }

.stage > :global(#field) { cursor: crosshair; touch-action: none; outline: none }
.cursor { display: none; fill: none; stroke: #fff; stroke-width: 5; stroke-dasharray: 14 8 }
.stage > :global(#field:focus-visible) .cursor { display: block }
