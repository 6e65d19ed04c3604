@import "stet/look";

@palette { color: #f2b632; gray: warm }

:root {
  --font-heading: "Iowan Old Style", "Palatino Linotype", Palatino, Georgia, "Liberation Serif", serif;
  --ink: #1a0f22;
  --chalk: #c3b2cf;
  --linen: #f3e9d2;
  --linen-dark: #e0d1b0;
  --gold: #f2b632;
  --crimson: #d23a4a;
  --teal: #17808c;
}

body { background: var(--ink); color: var(--linen) }

/* A diamond is colored by the way that it points. */
.lean-left { --dye: var(--teal) }
.lean-upright { --dye: var(--crimson) }
.lean-right { --dye: var(--gold) }
