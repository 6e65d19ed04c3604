.workshop {
  display: grid;
  grid-template:
    "masthead bench" auto
    "wardrobe bench" 1fr
    "basket   bench" auto
    / clamp(19rem, 30vw, 28rem) minmax(0, 1fr);
  min-height: 100dvh;
  background: var(--ink);
  color: var(--linen);
}

.masthead { grid-area: masthead; padding: 2rem 2rem 0 }
.masthead h1 { font-size: clamp(2rem, 3.4vw, 3rem); font-style: italic; font-weight: 400; line-height: 1.05; color: var(--linen) }
.masthead p { margin: 0.75rem 0 1rem; color: var(--chalk) }

.bench {
  grid-area: bench;
  position: sticky;
  top: 0;
  height: max(100dvh, 32rem);
  display: flex;
  flex-direction: column;
  gap: 0.75rem;
  padding: 1.5rem 2rem;
  overflow: clip;
  background: radial-gradient(ellipse at 50% 45%, #45295a, #271634 75%);
}

.no-such { margin: 0; padding: 0.3rem 0.5rem; border-radius: 0.5rem; background: #4d1424; font-size: 0.875rem; text-align: center }

@media (max-height: 52rem) {
  .masthead { padding-top: 1.5rem }
  .masthead h1 { font-size: 2rem }
}

@media (max-width: 56rem) {
  .workshop { --masthead-height: 3.5rem; grid-template: "masthead" auto "bench" auto "wardrobe" auto "basket" auto / minmax(0, 1fr) }
  .masthead { display: flex; align-items: center; justify-content: space-between; padding: 0.5rem 0.75rem }
  .masthead h1 { margin: 0; font-size: 1.5rem }
  .masthead :is(p, span) { display: none }
  .bench { position: static; height: auto; min-height: calc(100svh - 6rem); padding: 0.75rem }
}

/* In a short window, such as a phone's that's held sideways, the tools and the verdict go in a column
   beside the cloth. CSS can't name a query, so every rule for such a window is kept below here. */
@media (max-height: 32rem) and (orientation: landscape) {
  .bench { display: grid; grid-template: 1fr auto / minmax(0, 1fr) 18rem; align-items: start; height: calc(100svh - var(--masthead-height, 0rem)); min-height: 16rem; padding: 0.75rem }
  .bench :global(.stage) { grid-area: 1 / 1 / 3; align-self: stretch }
  .no-such { grid-area: 1 / 1 }
  .no-such ~ :global(.stage) { margin-top: 3.5rem }
}

/* In a narrow window or in that column, the heading, the tools and the verdict are compact. */
@media (max-width: 40rem), (max-height: 32rem) and (orientation: landscape) {
  .bench :global(hgroup) { display: flex; flex: 1; flex-flow: row wrap; align-items: baseline; justify-content: space-between }
  .bench :global(h2) { font-size: 1.35rem }
  .bench :global(.tally) { flex: auto; text-align: end }

  .bench :global(.tools) { flex-basis: 100% }
  .bench :global(.tools > button) { flex: 1; flex-direction: column; gap: 0.15rem; height: auto; padding: 0.4rem 0; font-size: 0.8rem }

  .bench :global(.verdict) { flex-wrap: wrap; align-content: center; justify-content: center; height: 8.5rem; padding: 0 0.9rem; text-align: center }
  .bench :global(.verdict [role="status"]) { flex-basis: 100% }
  .bench :global(.verdict h3) { font-size: 1.1rem }
  .bench :global(.verdict p) { font-size: 0.875rem }
}

/* In a narrower window or in that column, a remnant's longer title and extra tool need more room. */
@media (max-width: 27rem), (max-height: 32rem) and (orientation: landscape) {
  .bench :global(.remnant hgroup) { flex-direction: column; gap: 0 }
  .bench :global(.remnant .tally) { text-align: start }
  .bench :global(.remnant .tools > button) { flex: auto }
}

/* In the narrowest window or in that column, "Next: Easy remnant 2" drops the word "remnant". */
@media (max-width: 24rem), (max-height: 32rem) and (orientation: landscape) {
  .bench :global(.kind) { display: none }
}
