.toolbar { display: flex; gap: 0.2rem 0.8rem; align-items: center; height: 2.4rem }
.segmented { flex: none }
.hint { flex: 1; margin: 0; font-size: 0.8rem; line-height: 1.2; color: var(--muted-foreground) }
.history { display: flex }

/* The tools take less room with their names below their icons. */
@container (width < 64rem) {
  .toolbar { height: 2.9rem }
  .segmented button { flex-direction: column; gap: 0; height: auto; padding: 0.3rem 0.45rem; font-size: 0.78rem }
}

/* Where there's no room for the hint beside the tools, it goes below them. */
@container (width < 52rem) {
  .toolbar { flex-wrap: wrap; height: auto }
  .hint { order: 1; flex-basis: 100% }
  .history { margin-inline-start: auto }
}

@media (max-width: 640px) {
  .hint { order: 0; flex-basis: 0 }
  .segmented { display: flex; width: 100% }
  .segmented button { flex: auto; min-width: 2.3rem; padding-inline: 0; font-size: min(0.78rem, 3.3vw) }
}
