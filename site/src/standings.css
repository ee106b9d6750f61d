.verdict { min-height: 3.6em; padding-top: 0.2rem }
.neither { --own: var(--ink) }

.measure p { display: grid; grid-template-columns: 4.5rem 1fr 4rem; gap: 0.5rem; align-items: center; margin: 0.15rem 0 }
.name { overflow: hidden; text-overflow: ellipsis; white-space: nowrap }
.track span { display: block; height: 0.7rem; border-radius: 0 4px 4px 0; background: var(--own); transition: width 0.5s }
strong { text-align: end; white-space: nowrap }
