@import "stet/look";

@palette { color: #f2c14e }

/* The controls sit in the dusk, so that the sunlit field is the brightest thing on the page. */
:root {
  --radius: 10px;
  --font-size: 14px;
  --font-heading: "Iowan Old Style", "Palatino Linotype", Palatino, Georgia, serif;
  --dusk: #0e1715;
  --bed: #16221f;
  --edge: #273733;
  --ink: #f1eedf;
  --faint-ink: #a3b3aa;
  --sun: #f2c14e;
}

body { background: var(--dusk); color: var(--ink) }
