.trouble { animation: fade-in 0.3s }
.veil { fill: var(--ink); opacity: 0.52 }
.chalk { stroke: #fff; stroke-width: 1.8; stroke-linecap: round; filter: drop-shadow(0 0 3px var(--violet)) }

text { font-size: 13px; font-weight: 700; text-anchor: middle; dominant-baseline: central }
.pocket polygon { fill: var(--violet) }
.pocket text { fill: #fff }
.neighbors polygon { fill: #fffaf0 }
.neighbors text { fill: var(--ink) }

@keyframes fade-in {
  from { opacity: 0 }
}
