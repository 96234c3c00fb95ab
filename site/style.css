@import "stet/look";

@palette { color: #f2c14e; gray: neutral }

/* The controls sit in the dusk, so that the sunlit field is the brightest thing on the page. */
:root {
  --radius: 10px;
  --font-size: 14px;
  --font-heading: "Iowan Old Style", "Palatino Linotype", Palatino, Georgia, serif;
  --dusk: #0e1715;
  --bed: #16221f;
  --edge: #273733;
  --ink: #f1eedf;
  --faint-ink: #a3b3aa;
  --sun: #f2c14e;
}

html, body, .app { background: var(--dusk); color: var(--ink) }

.app {
  --background: var(--dusk);
  --card: var(--bed);
  --popover: var(--bed);
  --border: var(--edge);
  --accent: var(--edge);
  --secondary: var(--edge);
  --muted: var(--edge);
  --muted-foreground: var(--faint-ink);

  /* The field is twice as wide as it's high, and has to leave room for the chart below it. */
  max-width: max(980px, 2 * (100dvh - 362px) + 366px);
  min-height: 100dvh;
  margin-inline: auto;
  padding: 0 16px 12px;
}

main { display: grid; grid-template-columns: minmax(0, 1fr) 320px; gap: 14px; align-items: start }
.landscape, aside { display: grid; grid-template-columns: minmax(0, 1fr); gap: 8px }

h1, h2, h3 { font-family: var(--font-heading) }

/* A bed is a box of controls or readings. */
.bed { padding: 8px 12px 10px; border-radius: var(--radius); background: var(--bed) }
.bed > header { display: flex; align-items: center; gap: 10px; min-height: 28px }
.bed > header > * { margin: 0 }
.bed h2 { font-size: 1.22em; font-weight: 400; letter-spacing: 0; white-space: nowrap }
.bed .summary { flex: 1; color: var(--faint-ink); font-size: 0.9em }

/* Long lists of clouds and chains scroll in their own beds, so that the field stays in sight. */
@media screen and (width > 900px) {
  aside {
    grid-template-rows: max-content max-content repeat(2, minmax(0, max-content));
    height: max(100dvh - 64px, 560px);
  }

  .bed.clouds, .bed.chains { display: flex; flex-direction: column }
  .bed > ul { overflow-y: auto; scrollbar-width: thin }
}

@media (max-width: 900px) {
  .app { padding-inline: 8px }
  main { grid-template-columns: minmax(0, 1fr); gap: 8px }
}
