.can-press { cursor: pointer }
.cursor { fill: none; stroke: var(--violet); stroke-width: 3; stroke-linejoin: round }

@media (prefers-reduced-motion: no-preference) {
  #board :global(.silk) { animation: settle 0.22s ease-out }
}

@keyframes settle {
  from { scale: 1.2; opacity: 0.5 }
}
