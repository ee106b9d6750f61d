@import "stet/look";

@palette { color: #3d3226; gray: warm; buttons: ink }

:root {
  --font-heading: "Iowan Old Style", "Palatino Linotype", Palatino, Georgia, "Liberation Serif", serif;
  --desk: #f3ecdd;
  --paper: #fffcf3;
  --pencil: #a2957f;
  --ink: #33291d;
  --alarm: #b3153f;
  --parent: #c2410c;
  --child: #0f6f9c;
}

body { background: var(--desk); color: var(--ink) }

/* Each person has a color of their own. */
.parent { --own: var(--parent) }
.child { --own: var(--child) }

/* A birthday's tint runs from deep, for the first steps, to bright. */
.parent { --early: #8c1038; --late: #f5b300 }
.child { --early: #2c2a8c; --late: #22c9a0 }
.birthday { --tint: color-mix(in oklch, var(--early), var(--late) clamp(0%, (var(--age) - 4) * 10%, 100%)) }

.stage { display: grid; gap: 0.6rem; min-width: 0 }
.sheet { display: block; width: 100%; background: var(--paper) }
