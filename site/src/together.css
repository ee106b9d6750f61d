.layouts { display: flex; flex-wrap: wrap; gap: 0.2rem 0.8rem; align-items: center; min-height: 2.4rem }
.layouts p { margin: 0; font-size: 0.8rem; color: var(--muted-foreground) }
