.stage { position: relative; flex: 1; min-height: 10rem }

.layer, .stage :global(svg) { position: absolute; inset: 0; width: 100%; height: 100% }
.stage :global(svg) { touch-action: pinch-zoom; user-select: none; -webkit-tap-highlight-color: transparent }
.stage :global(svg:focus) { outline: none }
.stage :global(svg:focus-visible) { border-radius: 0.75rem; outline: 1px dashed #9a82ab }

/* The shapes come and go under the pointer, so only the picture as a whole hears it. */
.stage :global(svg *) { pointer-events: none }
