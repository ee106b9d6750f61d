@import "stet/look";

@palette { color: #3d3226; gray: warm; buttons: ink }

:root {
  --font-heading: "Iowan Old Style", "Palatino Linotype", Palatino, Georgia, "Liberation Serif", serif;
  --desk: #f3ecdd;
  --paper: #fffcf3;
  --pencil: #a2957f;
  --ink: #33291d;
  --alarm: #b3153f;
  --parent: #c2410c;
  --child: #0f6f9c;
}

body { background: var(--desk); color: var(--ink) }

/* Each person has a color of their own. */
.parent { --own: var(--parent) }
.child { --own: var(--child) }
