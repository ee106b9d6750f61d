@import "stet/look";

@palette { color: #3d3226; gray: warm; buttons: ink }

:root {
  --font-heading: "Iowan Old Style", "Palatino Linotype", Palatino, Georgia, "Liberation Serif", serif;
  --desk: #f3ecdd;
  --paper: #fffcf3;
  --pencil: #a2957f;
  --ink: #33291d;
  --alarm: #b3153f;
  --parent: #c2410c;
  --child: #0f6f9c;
}

body { background: var(--desk); color: var(--ink) }

/* Each person has a color of their own. */
.parent { --own: var(--parent) }
.child { --own: var(--child) }

/* A birthday's tint runs from deep, for the first steps, to bright. */
.parent { --early: #8c1038; --late: #f5b300 }
.child { --early: #2c2a8c; --late: #22c9a0 }
.birthday { --tint: color-mix(in oklch, var(--early), var(--late) clamp(0%, (var(--age) - 4) * 10%, 100%)) }

.desk {
  --stage-width: max(37rem, (100dvh - 16.6rem) * 1.5);
  min-height: 100dvh;
  padding: 0.8rem max(1.5rem, (100vw - var(--stage-width) - 26rem) / 2) 1rem;
  background: var(--desk);
}

.desk > header { display: flex; flex-wrap: wrap; gap: 0.5rem 1.5rem; align-items: center; margin-bottom: 0.7rem }
.desk > header hgroup { margin-right: auto }
.desk > header p { margin: 0; font-size: 0.85rem }
h1 { margin: 0; font-size: 1.7rem; font-style: italic; line-height: 1.15 }

[role="tab"] { font: 600 1.1rem var(--font-heading) }
.dot { display: inline-block; flex: none; width: 0.65em; height: 0.65em; border-radius: 50%; background: var(--own) }

.unreadable { margin-bottom: 0.7rem }
.actions { display: flex; gap: 0.4rem }
.dots { display: flex }
.dots .child { margin-left: -0.25em; mix-blend-mode: multiply }
[role="tab"] .name { max-width: min(9rem, 17vw); overflow: hidden; text-overflow: ellipsis }

/* On a wide screen, the map is as large as it can be with its birthdays still in view. */
.screen {
  display: grid;
  grid-template-columns: minmax(0, var(--stage-width)) clamp(17rem, 28vw, 24rem);
  gap: 1.8rem;
  justify-content: center;
  align-items: start;
  padding: 0;
}

.segmented { background: #33291d14 }
.stage { container-type: inline-size; position: sticky; top: 0.5rem; display: grid; gap: 0.5rem; min-width: 0 }

.sheet {
  display: block;
  width: 100%;
  border-radius: 4px;
  background: var(--paper);
  box-shadow: 0 1px 2px #33291d30, 0 6px 20px #33291d1c;
  user-select: none;
}

.notebook { display: grid; grid-template-columns: minmax(0, 1fr); gap: 1rem }
.notebook h2 { margin: 0; font: 700 1.5rem/1.2 var(--font-heading); color: var(--own); overflow-wrap: anywhere }
.notebook h3 { margin: 0 0 0.3rem; font: 600 0.72rem var(--font-sans); letter-spacing: 0.08em; text-transform: uppercase; color: var(--muted-foreground) }
.star { fill: #f5b921; color: #8a6100 }
.figure { margin: 0 }
.figure strong { font: 700 2.3rem/1.15 var(--font-heading) }

dialog::backdrop { background: #33291d55; backdrop-filter: none }
dialog { width: 29rem }
dialog h2 { margin: 0; font: italic 700 1.35rem/1.2 var(--font-heading); overflow-wrap: anywhere }
dialog .remove { margin-inline-end: auto }

.choices { display: flex; flex-flow: row wrap; gap: 0.35rem; margin: 0; padding: 0; border: 0 }
.choices legend { margin-bottom: 0.4rem; padding: 0 }

.choice {
  position: relative;
  display: flex;
  gap: 0.35rem;
  align-items: center;
  justify-content: center;
  min-width: 2.5rem;
  height: 2.3rem;
  margin: 0;
  padding: 0 0.7rem;
  border: 1px solid var(--input);
  border-radius: 2rem;
}

.choice input { position: absolute; inset: 0; width: 100%; height: 100%; margin: 0; opacity: 0; cursor: pointer }
.choice:has(:checked) { border-color: var(--own); background: var(--own); color: white }
.choice:has(:focus-visible) { outline: 2px solid var(--ink); outline-offset: 2px }

@media (max-width: 640px) {
  :root { --mark-size: 1.9 }
  .desk > header { gap: 0.3rem 0.5rem; display: grid; grid-template-columns: minmax(0, 1fr) auto }
  .desk > header p { font-size: 0.75rem }
  .desk > header [role="tablist"] { grid-area: 2 / 1 / 3 / 3 }
  h1 { font-size: 1.3rem }
}

@media (max-width: 1000px) {
  .desk { padding: 0.7rem }
  .screen { grid-template-columns: minmax(0, 1fr); gap: 1rem }
  .stage { position: static }
}
