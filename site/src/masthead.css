.masthead { display: flex; flex-wrap: wrap; align-items: center; gap: 6px; padding-block: 10px }
h1 { margin: 0 auto 0 0; font-size: 1.6em; font-weight: 400; letter-spacing: 0 }
h1 em { color: var(--sun) }

.tagline {
  flex: 1;
  margin: 4px 0 0 10px;
  color: var(--faint-ink);
  font-size: 0.9em;
  white-space: nowrap;
}

@media (max-width: 1240px), (max-height: 790px) {
  .tagline { display: none }
}

@media (max-width: 640px) {
  .masthead { column-gap: 0 }
  h1 { font-size: 1.35em; line-height: 1.05 }
  h1 em { display: block }
}
