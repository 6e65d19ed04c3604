#board { position: absolute; inset: 0; width: 100%; height: 100%; user-select: none; -webkit-tap-highlight-color: transparent }
.can-press { cursor: pointer }

@media (prefers-reduced-motion: no-preference) {
  #board :global(.silk) { animation: settle 0.22s ease-out }
}

@keyframes settle {
  from { scale: 1.2; opacity: 0.5 }
}
