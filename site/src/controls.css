.controls { display: grid; gap: 6px; padding: 14px; border-radius: 14px; background: var(--panel) }

.readings-left {
  display: flex;
  align-items: center;
  justify-content: space-between;
  margin: 0 0 2px;

  span { display: flex; gap: 4px }
  i { width: 9px; height: 9px; border-radius: 50%; background: var(--sun); transition: 0.4s }
  .spent { background: #4a4240; scale: 0.7 }
}

.slider {
  display: grid;
  grid-template-columns: 48px 1fr 48px;
  align-items: center;
  gap: 8px;

  span { color: var(--muted-foreground) }
  input { width: 100%; min-width: 0 }
  b { text-align: end; font-variant-numeric: tabular-nums; white-space: nowrap }
}

.actions {
  display: grid;
  grid-template-columns: 1fr 1fr;
  gap: 6px;
  margin-top: 6px;

  button { min-height: 38px; padding-inline: 8px }
  .probe { grid-column: 1 / -1 }
}

.flagged { width: 50%; margin: -2px 0 0; font-size: 0.75rem; text-align: center; color: var(--muted-foreground) }
.shoulder { margin: 0; font-size: 0.75rem; color: var(--muted-foreground) }
.finding { min-height: 3lh; margin: 0 }

@media (min-width: 901px) {
  .when-stacked { display: none }
}
