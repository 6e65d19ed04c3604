header { display: flex; flex-wrap: wrap; align-items: center; justify-content: space-between; gap: 0.25rem 1rem }
h2 { margin: 0; font: 400 1.75rem var(--font-heading) }
.tally { margin: 0; color: var(--chalk); font-variant-numeric: tabular-nums }

/* The tally keeps room for its widest words, so that a new count can't rewrap the header. */
.tally::after { content: "999 dead ends · 999 hints"; display: block; height: 0; overflow: hidden; visibility: hidden }

.tools { display: flex }
button { padding-inline: 0.6rem; background: none; color: var(--linen) }
button:hover:enabled { background: #ffffff1a }
button[aria-pressed="true"]:enabled { background: var(--gold); color: var(--ink) }

@media (max-width: 40rem), (max-height: 32rem) and (orientation: landscape) {
  hgroup { display: flex; flex: 1; flex-flow: row wrap; align-items: baseline; justify-content: space-between }
  h2 { font-size: 1.35rem }
  .tally { flex: auto; text-align: end }
  .tools { flex-basis: 100% }
  button { flex: 1; flex-direction: column; gap: 0.15rem; height: auto; padding: 0.4rem 0; font-size: 0.8rem }
}

/* A remnant has a longer title and one more tool. */
@media (max-width: 27rem), (max-height: 32rem) and (orientation: landscape) {
  .remnant hgroup { flex-direction: column; gap: 0 }
  .remnant .tally { text-align: start }
  .remnant button { flex: auto }
}
