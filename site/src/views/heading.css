h2 { margin: 0; font: 400 1.75rem var(--font-heading) }
.tally { margin: 0; color: var(--chalk); font-variant-numeric: tabular-nums }

/* The tally keeps room for its widest words, so that a new count can't rewrap the header. */
.tally::after { content: "999 dead ends · 999 hints"; display: block; height: 0; overflow: hidden; visibility: hidden }

@media (max-width: 40rem), (max-height: 32rem) and (orientation: landscape) {
  hgroup { display: flex; flex: 1; flex-flow: row wrap; align-items: baseline; justify-content: space-between }
  h2 { font-size: 1.35rem }
  .tally { flex: auto; text-align: end }
}
