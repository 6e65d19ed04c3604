#board {
  position: absolute;
  inset: 0;
  width: 100%;
  height: 100%;
  touch-action: pinch-zoom;
  user-select: none;
  -webkit-tap-highlight-color: transparent;
}

/* The shapes come and go under the pointer, so the board alone hears it. */
#board :global(*) { pointer-events: none }
#board:focus:not(:focus-visible) { outline: none }
.can-press { cursor: pointer }
.cursor { fill: none; stroke: var(--violet); stroke-width: 3; stroke-linejoin: round }

@media (prefers-reduced-motion: no-preference) {
  #board :global(.silk) { animation: settle 0.22s ease-out }
}

@keyframes settle {
  from { scale: 1.2; opacity: 0.5 }
}
