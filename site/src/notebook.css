/* It keeps its height as birthdays pass, so that what's below doesn't jump. */
.this-year { min-height: 7.4rem }
.added { color: var(--own); font-weight: 600; white-space: nowrap }
.news { margin: 0.3rem 0 0; font: italic 1rem/1.3 var(--font-heading) }

.featured {
  display: flex;
  gap: 0.7rem;
  justify-content: start;
  align-items: center;
  padding: 0.6rem 0.8rem;
  border: 1px solid #e3c264;
  border-radius: 10px;
  background: #fdf0c4;
  text-align: start;
}

.featured:hover { background: #fce9a8 }
.star { font-size: 1.5rem }
.featured span { display: grid }
.featured small { color: #6d5410 }

.entries { list-style: none; margin: 0 -0.4rem; padding: 0 }
.entries button { display: flex; gap: 0.6rem; align-items: center; width: 100%; padding: 0.2rem 0.4rem; border-radius: 8px; text-align: start }
.entries button:hover { background: #33291d12 }
.under { margin-inline-start: 1.1rem }
.what { flex: 1; min-width: 0; overflow-wrap: anywhere }

.age {
  flex: none;
  display: grid;
  place-items: center;
  width: 1.6rem;
  height: 1.6rem;
  border: 3px solid var(--tint, var(--pencil));
  border-radius: 50%;
  background: white;
  font-size: 0.75rem;
  font-weight: 700;
}

.flagged, .flagged button, .advice { color: var(--alarm) }
.flagged .age { border-color: var(--alarm) }
.reason, .advice { margin: 0 0.4rem 0.3rem 2.6rem; font-size: 0.8rem; line-height: 1.3 }

.steps { display: grid; gap: 0.4rem }
.steps button { height: auto; min-height: 2.2rem; border: 1px solid var(--pencil); background: none; white-space: normal; overflow-wrap: anywhere }
.steps button:hover:enabled { background: var(--paper) }
