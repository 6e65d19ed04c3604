h2 { margin: 0; font: 400 1.75rem var(--font-heading) }
.tally { margin: 0; color: var(--chalk); font-variant-numeric: tabular-nums }

/* The tally keeps room for its widest words, so that a new count can't rewrap the header. */
.tally::after { content: "999 dead ends · 999 hints"; display: block; height: 0; overflow: hidden; visibility: hidden }

/* app.css has how this shrinks in a small window. */
