.years :global(:is(td, th)) { height: auto; padding-block: 0.3rem }
.years :global(tr) { --row-background: var(--desk) }
.years :global(tr:has(.now)) { --row-background: #fdf0c4 }
.larger { color: var(--own); font-weight: 700 }
.star { margin-right: 0.3rem; vertical-align: -0.12em }
p { margin: 0.4rem 0 0; font-size: 0.8rem }
.years :global(th) { max-width: 8rem; overflow: hidden; text-overflow: ellipsis }
