header { display: flex; flex-wrap: wrap; align-items: center; justify-content: space-between; gap: 0.25rem 1rem }

.tools { display: flex }
button { padding-inline: 0.6rem; background: none; color: var(--linen) }
button:hover:enabled { background: #ffffff1a }
button[aria-pressed="true"]:enabled { background: var(--gold); color: var(--ink) }

@media (max-width: 40rem), (max-height: 32rem) and (orientation: landscape) {
  .tools { flex-basis: 100% }
  button { flex: 1; flex-direction: column; gap: 0.15rem; height: auto; padding: 0.4rem 0; font-size: 0.8rem }
}

/* A remnant has a longer title and one more tool. */
@media (max-width: 27rem), (max-height: 32rem) and (orientation: landscape) {
  .remnant :global(hgroup) { flex-direction: column; gap: 0 }
  .remnant :global(.tally) { text-align: start }
  .remnant button { flex: auto }
}
