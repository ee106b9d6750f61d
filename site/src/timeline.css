.timeline {
  display: grid;
  grid-template: "title ages" 1fr "play ages" auto "play slider" auto / 7rem minmax(0, 1fr);
  column-gap: 1rem;
}

.play { grid-area: play; align-self: end; border-radius: 2rem; height: 2.6rem }
.title { grid-area: title; margin: 0; font-size: 0.75rem; line-height: 1.25; color: var(--muted-foreground); align-self: center }

.columns-of-ages { grid-area: ages; display: grid; grid-template-columns: repeat(var(--columns), minmax(0, 1fr)) }
.column { cursor: pointer; text-align: center; border-radius: 6px; padding-top: 1.1rem }
.column:hover, .column.current { background: #33291d12 }
.column.ahead .bars { opacity: 0.3 }
.column.current .age { font-weight: 700; color: var(--ink) }
.age { font-size: 0.8rem; color: var(--muted-foreground) }

.bars { display: flex; padding-inline: 10%; gap: 2px; justify-content: center; align-items: end; height: 2.6rem; border-bottom: 1px solid var(--pencil) }
.bar { position: relative; flex: 0 1 min(70%, 1.6rem); border-radius: 3px 3px 0 0; background: var(--tint, var(--own)) }

/* The slider's thumb lines up with the middle of each column. */
input {
  grid-area: slider;
  justify-self: center;
  width: calc(100% - 100% / var(--columns) + 1rem);
  height: 1.25rem;
  margin: 0;
}

@media (max-width: 640px) {
  .timeline { grid-template: "ages ages" "slider slider" "play title" / 7rem minmax(0, 1fr); row-gap: 0.3rem }
}
