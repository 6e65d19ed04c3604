.workshop {
  display: grid;
  grid-template:
    "masthead bench" auto
    "wardrobe bench" 1fr
    "basket   bench" auto
    / clamp(19rem, 30vw, 28rem) minmax(0, 1fr);
  min-height: 100dvh;
  background: var(--ink);
  color: var(--linen);
}

.masthead { grid-area: masthead; padding: 2rem 2rem 0 }
.masthead h1 { font-size: clamp(2rem, 3.4vw, 3rem); font-style: italic; font-weight: 400; line-height: 1.05; color: var(--linen) }
.masthead p { margin: 0.75rem 0 1rem; color: var(--chalk) }

.bench {
  grid-area: bench;
  position: sticky;
  top: 0;
  height: max(100dvh, 32rem);
  display: flex;
  flex-direction: column;
  gap: 0.75rem;
  padding: 1.5rem 2rem;
  overflow: clip;
  background: radial-gradient(ellipse at 50% 45%, #45295a, #271634 75%);
}

.no-such { margin: 0; padding: 0.3rem 0.5rem; border-radius: 0.5rem; background: #4d1424; font-size: 0.875rem; text-align: center }

@media (max-height: 52rem) {
  .masthead { padding-top: 1.5rem }
  .masthead h1 { font-size: 2rem }
}

@media (max-width: 56rem) {
  .workshop { --masthead-height: 3.5rem; grid-template: "masthead" auto "bench" auto "wardrobe" auto "basket" auto / minmax(0, 1fr) }
  .masthead { display: flex; align-items: center; justify-content: space-between; padding: 0.5rem 0.75rem }
  .masthead h1 { margin: 0; font-size: 1.5rem }
  .masthead :is(p, span) { display: none }
  .bench { position: static; height: auto; min-height: calc(100svh - 6rem); padding: 0.75rem }
}

/* In a short window, the tools and the verdict go beside the cloth. */
@media (max-height: 32rem) and (orientation: landscape) {
  .bench { display: grid; grid-template: 1fr auto / minmax(0, 1fr) 18rem; align-items: start; height: calc(100svh - var(--masthead-height, 0rem)); min-height: 16rem; padding: 0.75rem }
  .no-such { grid-area: 1 / 1 }
  .no-such ~ :global(.stage) { margin-top: 3.5rem }
}
