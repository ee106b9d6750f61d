path { fill: none; stroke: var(--tint); stroke-linecap: round; stroke-linejoin: round }
.wash { opacity: 0.3 }
.ragged { filter: url(#watercolor) }
