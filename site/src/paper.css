path { fill: none; stroke-linecap: round; stroke-linejoin: round }

.houses { stroke: #6b5636; stroke-opacity: 0.2; stroke-width: 10; stroke-linecap: butt }
.street-edges { stroke: var(--pencil); stroke-width: 13 }
.streets { stroke: white; stroke-width: 10 }
.stray-streets { stroke: #d9d0be; stroke-width: 10 }
.garden-paths { stroke: var(--pencil); stroke-width: 3; stroke-dasharray: 0 6 }

/* A main road has room for a stripe of color on each side. See `setback`, in stripes.stet. */
.main-edges { stroke: #4b4640; stroke-width: 27 }
.main-roads { stroke: #eceef0; stroke-width: 23 }
.median, .median-bends { stroke: color-mix(in srgb, #eceef0 calc(var(--paper-shown) * 100%), white) }
.median, .lane-marks { stroke-linecap: butt }
.lane-marks, .solid-line { stroke: #4b4640; stroke-width: 2 }
.lane-marks { stroke-dasharray: 7 99 }

/* A band is wider than the color on a street, so color that stops at one never shows beyond it.
   Its width isn't set here, since the rules go by it. See `BarrierKind`, in sketch.stet. */
.marking { stroke-linecap: butt }
.barrier.open { opacity: 0.22 }
.barrier.open.water { opacity: 0.55 }
.road .band { stroke: #4b4640 }
.road .marking { stroke: #f7dc6f; stroke-width: 2; stroke-dasharray: 14 12 }
.water .band { stroke: #9ccbd6 }
.water .marking { stroke: #e9f6f8; stroke-width: 2; stroke-dasharray: 18 26 }
.railway .band { stroke: #ded3bd }
.railway .marking { stroke: #54483a; stroke-width: 16; stroke-dasharray: 3 9 }
.limit .band { stroke: #e9dcef }
.limit .marking { stroke: #7a4b94; stroke-width: 4; stroke-dasharray: 12 8 }

.mark { transform: scale(calc(var(--mark-size, 1) / var(--zoom, 1))) }
.mark circle { fill: var(--paper); stroke: var(--pencil); stroke-width: 2; transition: fill 0.4s }
.mark text { fill: var(--ink) }

.mark .name {
  font: italic 19px var(--font-heading);
  paint-order: stroke;
  stroke: var(--paper);
  stroke-width: 5;
  stroke-linejoin: round;
}

.pin { color: #7d705b }
.pin.visited, .doorstep { color: white }
.pin.flagged { color: var(--alarm) }
.pin.visited circle { fill: var(--own); stroke: white }
.pin.flagged circle { fill: #ffe27a; stroke: var(--alarm) }
.pin.flagged .name { fill: var(--alarm) }
.doorstep circle { fill: var(--ink); stroke: white }

.sign circle { fill: white; stroke: var(--alarm); stroke-width: 4 }
.sign.open circle { stroke: #5c9a63; stroke-width: 3 }
.sign .age { font: bold 15px var(--font-sans); text-anchor: middle; dominant-baseline: central }

.crossing :is(circle, path) { fill: none; stroke: var(--alarm); stroke-width: 4 }
.crossing.open circle { stroke: #3f8a49 }

.way-round circle { fill: #ffe27a66; stroke: var(--alarm); stroke-width: 4; stroke-dasharray: 7 5 }
.way-round .name { fill: var(--alarm) }

/* On a small screen the marks are drawn larger, and their names wait for a closer look. */
@media (max-width: 640px) {
  .mark .name { opacity: calc(var(--zoom) - 1) }
}
