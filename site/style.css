@import "stet/look";

@palette { color: #8a4fb0 }

:root {
  --font-size: 15px;
  --font-heading: "Iowan Old Style", "Palatino Linotype", Palatino, Georgia, "Liberation Serif", serif;
  --ink: #1a0f22;
  --chalk: #c3b2cf;
  --linen: #f3e9d2;
  --linen-dark: #e0d1b0;
  --gold: #f2b632;
  --crimson: #d23a4a;
  --teal: #17808c;
  --violet: #a62fe0;
}

body { background: var(--ink) }
dialog { background: #2c193a; color: var(--linen) }
button:not([class]) { border-color: #6a4a80; background: #3a2349 }
button:hover:enabled { filter: brightness(1.12) }
button.primary { background: var(--gold); color: var(--ink) }

/* A toast goes over the masthead, where it hides neither the cloth nor the verdict. */
.toasts { --toasts-inset: 0.25rem auto auto 0.5rem }
.toast { background: #3a2349; color: var(--linen) }

/* A diamond is colored by the way that it points. */
.lean-left { --dye: var(--teal) }
.lean-upright { --dye: var(--crimson) }
.lean-right { --dye: var(--gold) }
