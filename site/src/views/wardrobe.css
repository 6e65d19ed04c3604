.wardrobe {
  grid-area: wardrobe;
  display: flex;
  flex-direction: column;
  align-items: center;
  justify-content: center;
  gap: 0.5rem;
  padding: 1.5rem;
  text-align: center;
}

.wardrobe > svg { width: 100%; max-width: 28rem; margin-bottom: 0.75rem }
p { max-width: 19rem; margin: 0; color: var(--chalk) }
.score { font: 1.2rem var(--font-heading); color: var(--linen) }

.piece { cursor: pointer; outline: none }
.piece:hover { filter: brightness(1.2) }
.lining { fill: #77637e }
[aria-current="true"] .lining { fill: var(--linen-dark) }
.seam { stroke: var(--ink); stroke-width: 6; stroke-linecap: round }
.chosen { stroke: #fff; stroke-width: 8; stroke-linecap: round; pointer-events: none }
.piece:focus-visible .seam { stroke: var(--violet); stroke-width: 26 }

.tag circle { fill: var(--ink); opacity: 0.85 }
.tag text { fill: var(--linen); font-size: 44px; text-anchor: middle; dominant-baseline: central }
.star { fill: #fff; stroke: var(--ink); stroke-width: 14; stroke-linejoin: round; paint-order: stroke }
