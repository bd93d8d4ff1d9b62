.day {
  grid-area: day;
  display: grid;
  grid-template-columns: 236px minmax(0, 1fr);
  gap: 4px 12px;
  padding: 12px 18px 8px;
  border-radius: 14px;
  background: var(--panel);
}

h2 { font-size: 1.05rem }
.about p { margin: 6px 0 0; color: var(--muted-foreground) }
.quiet button { padding-inline: 6px; color: var(--sun); font-variant-numeric: tabular-nums }

.graph { padding: 18px 0 0 46px; font-size: 0.75rem; font-variant-numeric: tabular-nums }

/* The thumb's middle has to line up with the plot, which runs an hour past the last stop. */
.graph input { display: block; width: calc(100% * 23 / 24 + 16px); max-width: none; margin: 0 -8px }

.plot { position: relative; height: 88px; background: #151212; border-radius: 4px }
.plot > *, .hours > * { position: absolute }

svg { inset: 0; width: 100%; height: 100% }

polygon {
  fill: #fff3;
  stroke: #fff8ec;
  stroke-width: 1.5;
  stroke-linejoin: round;
  vector-effect: non-scaling-stroke;
}

.sun-alone polygon { fill: #ffc46655; stroke: var(--sun) }

.band { left: 0; right: 0 }
.band, .key::before { background: #d5f2a430 }

.key { margin: 0; text-align: end; color: var(--muted-foreground) }
.key::before { content: ""; display: inline-block; width: 18px; height: 9px; margin-right: 6px }

.gone {
  inset: 0 auto 0 0;
  container-type: inline-size;
  border-radius: 4px 0 0 4px;
  background: repeating-linear-gradient(135deg, #0005 0 5px, #5a514e66 5px 7px);
}

.gone span { display: none; padding: 1px 5px; color: var(--muted-foreground) }
@container (min-width: 42px) { .gone span { display: block } }

.tick { right: calc(100% + 8px); translate: 0 -50%; color: var(--muted-foreground) }

.now { top: 0; bottom: -12px; border-left: 1px solid #fff8 }
.now b { position: absolute; bottom: 100%; translate: -50%; font-size: 0.875rem }

.dot {
  width: 11px;
  height: 11px;
  translate: -50% -50%;
  border: 2px solid #151212;
  border-radius: 50%;
  background: var(--sun);
}

.hours { position: relative; height: 18px; margin-top: -6px; color: var(--muted-foreground) }
.hours span { translate: -50% }

@media (max-width: 700px) {
  .day { grid-template-columns: minmax(0, 1fr); padding: 10px 14px }
  .graph { padding-left: 40px }
  .plot { height: 80px }
}

/* The band is halfway between the theme's two colors, so that a curve shows both on it and off it. */
@media (forced-colors: active) {
  .band, .key::before, .gone, .dot { forced-color-adjust: none; color: CanvasText }
  .band, .key::before { background: color-mix(in srgb, CanvasText, Canvas); outline: 1px dashed }
  .plot polygon { fill: color-mix(in srgb, CanvasText 15%, transparent); stroke: CanvasText; stroke-width: 2 }
  .gone { background: repeating-linear-gradient(135deg, transparent 0 9px, CanvasText 9px 10px) }
  .gone span { width: fit-content; background: Canvas; color: inherit }
  .now { border-left: 2px solid CanvasText; translate: -1px }
  .dot { width: 13px; height: 13px; border-color: Canvas; background: CanvasText }
}
