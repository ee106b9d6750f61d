rect { fill: white; stroke: var(--pencil); stroke-width: 3 }
