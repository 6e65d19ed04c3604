#relief { overflow: visible; cursor: grab }
#relief:active { cursor: grabbing }

.sheet { stroke: var(--ink); stroke-linejoin: round; stroke-linecap: round }
.stitches { fill: none; stroke: #fff8e6; stroke-opacity: 0.55; stroke-dasharray: 4 4; stroke-dashoffset: 2 }
.thread { stroke: var(--crimson); stroke-width: 2.4 }
