/* Where the two overlap, both show. */
.world { mix-blend-mode: multiply }
.world :global(.birthday) { --tint: var(--own) }

text {
  font: italic calc(20px * var(--mark-size, 1)) var(--font-heading);
  fill: var(--ink);
  paint-order: stroke;
  stroke: var(--paper);
  stroke-width: 6;
  stroke-linejoin: round;
}

.caption, .distance { text-anchor: middle }
.caption .name { font-size: calc(22px + 14px * var(--mark-size, 1)); font-style: normal; font-weight: 700; fill: var(--own) }
.farthest { font-weight: 700; fill: var(--own) }
.landmark { fill: white; stroke: var(--own); stroke-width: 3 }
.ring { fill: none; stroke: var(--pencil); stroke-width: 1.2; stroke-dasharray: 2 6; stroke-linecap: round }
.distance { fill: #7d705b; dominant-baseline: central }
