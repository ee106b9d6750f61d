.frame { position: relative }
.sheet { aspect-ratio: 3 / 2; touch-action: none; cursor: crosshair }

path { fill: none; stroke-linecap: round; stroke-linejoin: round }
.fresh-street { stroke: var(--pencil); stroke-width: 10 }
.fresh-eraser { stroke: #f3c4c4; stroke-width: 32; opacity: 0.8 }
.cursor { stroke: var(--ink); stroke-width: 3 }
