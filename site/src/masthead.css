.masthead { display: flex; flex-wrap: wrap; align-items: center; gap: 6px; padding-block: 10px }
h1 { margin: 0 auto 0 0; font-size: 1.6em; font-weight: 400; letter-spacing: 0 }
h1 em { color: var(--sun) }
