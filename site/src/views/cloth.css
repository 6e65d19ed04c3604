.textures { position: absolute; width: 0; height: 0 }

.fray { stroke: var(--linen-dark); stroke-width: 10; stroke-dasharray: 0.5 1.6 0.7 3.1 0.4 1.2 0.6 4.3; opacity: 0.7 }
.hem { stroke: var(--linen-dark); stroke-width: 4.5; stroke-linecap: round }
.linen { fill: var(--linen-dark); stroke: #a8946f; stroke-width: 0.6; stroke-linejoin: round }
.linen.up { fill: var(--linen) }

.dye { fill: var(--dye); stroke: var(--ink); stroke-width: 1; stroke-linejoin: round }
.stitches { fill: none; stroke: #fff8e6; stroke-opacity: 0.7; stroke-width: 0.9; stroke-dasharray: 4 4; stroke-dashoffset: 2; stroke-linecap: round }
.whipstitch { fill: none; stroke: var(--linen); stroke-width: 5; stroke-dasharray: 1.1 8.9; stroke-dashoffset: 5.5 }

.ghost-diamond { fill: var(--dye); fill-opacity: 0.45; stroke: var(--ink); stroke-width: 1.2; stroke-dasharray: 3 2; stroke-linejoin: round }
.ghost-diamond.sewn { fill: #fff; fill-opacity: 0.12; stroke: #fff; stroke-dasharray: none }
.hinted { fill: none; stroke: #fff; stroke-width: 2.5; stroke-linejoin: round; filter: drop-shadow(0 0 3px var(--ink)) }
.unpicked { fill: none; stroke: var(--crimson); stroke-width: 2; stroke-linecap: round }
.unpicked polygon { stroke-dasharray: 1 4 }

/* A pin is pale with a dark edge, so that it stands out on every dye. */
.pin { stroke: var(--ink); stroke-linejoin: round }
.steel { fill: #e4eaf0; stroke-width: 1.2 }
.head { fill: #fff; stroke-width: 2 }

.felt { fill: #4a2a5c; stroke: var(--ink); stroke-linejoin: round }
.shade { fill: var(--ink); opacity: 0.7 }
.rim { fill: none; stroke: #8f7a94; stroke-opacity: 0.5; stroke-width: 1.5 }
.holes { stroke: #3b2446; stroke-width: 6; stroke-linecap: round }
.thread { stroke: var(--crimson); stroke-width: 2.4; stroke-linecap: round }
