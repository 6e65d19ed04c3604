.help { width: 46rem; max-width: calc(100vw - 1.5rem) }
header { display: flex; align-items: center; justify-content: space-between }
h2 { margin: 0; font: 400 1.6rem var(--font-heading) }

.figures { display: grid; grid-auto-flow: column; grid-auto-columns: 1fr; gap: 1.5rem; margin: 1.25rem 0 }
.figures ~ p { margin-bottom: 0.75rem }
figure { display: grid; align-content: start; justify-items: center; gap: 0.5rem; margin: 0 }
svg { width: 100%; max-width: 11rem }
figcaption { font-size: 0.9rem; color: var(--linen) }

@media (max-width: 40rem) {
  .figures { grid-auto-flow: row; gap: 1rem }
  figure { grid-template-columns: 7.5rem 1fr; align-items: center }
}
