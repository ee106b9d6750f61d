/* A swipe on the sheet never scrolls, so it leaves a strip on each side, unless it's so short that
   there's always one above or below. A strip is 44 wide, and 20 more since the browser gives the
   sheet a touch that only comes near it. */
.frame {
  --strip: 64px;
  position: relative;
  justify-self: center;
  width: min(100%, max(100vw - 2 * var(--strip), (100svh - 2 * var(--strip)) * 1.5));
}

.sheet { aspect-ratio: 3 / 2; touch-action: none; cursor: crosshair }

path { fill: none; stroke-linecap: round; stroke-linejoin: round }
.fresh-street { stroke: var(--pencil); stroke-width: 10 }
.fresh-main_road { stroke: #8b8f96; stroke-width: 24 }
.fresh-eraser { stroke: #f3c4c4; stroke-width: 32; opacity: 0.8 }
.cursor { stroke: var(--ink); stroke-width: 3 }
.fresh-barrier { stroke: #4b4640; stroke-width: 18 }
.carried { fill: var(--own); stroke: white; stroke-width: 3; opacity: 0.7 }

.holding-move { cursor: default }
.holding-move :global(:is(.pin, .doorstep)) { cursor: grab }
.holding-move :global(:is(.barrier, .sign, .crossing, .main-roads, .median, .solid-line, .stripe)) { cursor: pointer }

.scale {
  position: absolute;
  bottom: 0.5rem;
  left: 0.8rem;
  margin: 0;
  border-bottom: 2px solid var(--ink);
  font: italic 0.8rem/1.3 var(--font-heading);
  white-space: nowrap;
  pointer-events: none;
}

/* On a small screen, the scale and the zoom buttons have a strip of their own below the sheet. */
@media (max-width: 1000px) {
  .frame { padding-bottom: 3.2rem; margin-bottom: -0.5rem }
}

.prompt {
  position: absolute;
  inset: 14% 15% auto;
  margin: 0;
  font: italic clamp(1rem, 2vw, 1.5rem) / 1.3 var(--font-heading);
  color: var(--muted-foreground);
  text-align: center;
  text-wrap: balance;
  overflow-wrap: anywhere;
  pointer-events: none;
}

/* On a phone it needs more of the sheet, to end above the house. */
@media (max-width: 640px) {
  .prompt { inset: 5% 4% auto }
}
