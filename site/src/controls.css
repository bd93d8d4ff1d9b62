.controls { display: grid; gap: 6px; padding: 14px; border-radius: 14px; background: var(--panel) }

.readings-left {
  display: flex;
  align-items: center;
  justify-content: space-between;
  margin: 0 0 2px;

  span { display: flex; gap: 4px }
  i { width: 9px; height: 9px; border-radius: 50%; background: var(--sun); transition: 0.4s }
  .spent { background: #4a4240; scale: 0.7 }
}

.clock {
  display: flex;
  align-items: center;
  gap: 10px;
  margin: 0 0 2px;
  white-space: nowrap;
  font-variant-numeric: tabular-nums;

  span { display: flex; flex: 1; gap: 1px }
  i { flex: 1; height: 11px; border-radius: 1px; background: var(--cold) }
  .gone { background: #4a4240; scale: 1 0.45 }
  .chosen { box-shadow: 0 4px 0 -1px var(--foreground), 0 -4px 0 -1px var(--foreground) }
  small { color: var(--muted-foreground) }
}

.slider {
  display: grid;
  grid-template-columns: 48px 1fr 48px;
  align-items: center;
  gap: 8px;

  span { color: var(--muted-foreground) }
  :global(input) { width: 100%; min-width: 0 }
  b { text-align: end; font-variant-numeric: tabular-nums; white-space: nowrap }
}

.actions {
  display: grid;
  grid-template-columns: 1fr 1fr;
  gap: 6px;
  margin-top: 6px;

  button { min-height: 38px; padding-inline: 8px }
  .probe { grid-column: 1 / -1 }
}

.tallies { display: grid; grid-template-columns: 1fr 1fr; margin-top: -2px; font-size: 0.75rem; color: var(--muted-foreground) }
.tallies p { margin: 0; text-align: center }

.eggs-left i { display: inline-block; width: 8px; height: 11px; margin-right: 3px; vertical-align: -1px; border-radius: 50% / 60% 60% 40% 40%; background: #ffeedd }
.eggs-left .laid { background: #4a4240 }

.shoulder { margin: 0; font-size: 0.75rem; color: var(--muted-foreground) }

/* There's room for the longest text, so that the page keeps its height as the aim moves. */
.finding { min-height: 4lh; margin: 0 }

.reasons p { display: flex; gap: 6px; margin: 0; font-size: 0.8125rem; color: var(--hot) }
.reasons :global(svg) { flex: none; margin-top: 2px }

@media (min-width: 901px) {
  .when-stacked { display: none }
}

@media (max-width: 460px) {
  .finding { min-height: 5lh }
}

@media (max-width: 350px) {
  .finding { min-height: 6lh }
  .readings-left span { gap: 2px }
}

/* What's left is solid, and what's used is hollow. */
@media (forced-colors: active) {
  :is(.readings-left, .clock, .eggs-left) i { forced-color-adjust: none; border: 1px solid CanvasText; background: CanvasText }
  :is(.readings-left, .clock, .eggs-left) i:is(.spent, .gone, .laid) { background: none; scale: none }
  .clock .chosen { box-shadow: 0 4px 0 -1px Highlight, 0 -4px 0 -1px Highlight }
}
