path { fill: none; stroke: var(--tint); stroke-linecap: round; stroke-linejoin: round }
.wash { opacity: 0.24 }
