@import "stet/look";

@palette { color: #f0a04b; gray: warm }

:root {
  --font-heading: "Iowan Old Style", "Palatino Linotype", Palatino, Georgia, serif;
  --radius: 10px;
  --safe: #d5f2a4;
  --cold: #7cc0ee;
  --hot: #ff9d6e;
  --sun: #ffc466;
  --panel: #1e1a1a;
}

.page { max-width: 1500px; margin: 0 auto; padding: 12px 20px 20px }

.masthead {
  display: flex;
  flex-wrap: wrap;
  align-items: center;
  gap: 8px 16px;
  margin-bottom: 12px;

  hgroup { flex: 1 1 260px }
  h1 { font-size: 1.7rem; letter-spacing: 0; color: #ffe7c7 }
  p { margin: 0 }
}

.board {
  display: grid;
  grid-template: "stage panel" auto "day panel" 1fr / minmax(0, 1fr) 360px;
  gap: 12px 20px;
}

.panel { grid-area: panel; display: flex; flex-direction: column; gap: 12px; min-width: 0 }

.controls { display: grid; gap: 6px; padding: 14px; border-radius: 14px; background: var(--panel) }

.readings-left {
  display: flex;
  align-items: center;
  justify-content: space-between;
  margin: 0 0 2px;

  span { display: flex; gap: 4px }
  i { width: 9px; height: 9px; border-radius: 50%; background: var(--sun); transition: 0.4s }
  .spent { background: #4a4240; scale: 0.7 }
}

.slider {
  display: grid;
  grid-template-columns: 48px 1fr 48px;
  align-items: center;
  gap: 8px;

  span { color: var(--muted-foreground); font-weight: 400 }
  input { width: 100%; min-width: 0 }
  b { text-align: end; font-variant-numeric: tabular-nums; white-space: nowrap }
}

.actions {
  display: grid;
  grid-template-columns: 1fr 1fr;
  gap: 6px;
  margin-top: 6px;

  button { min-height: 38px; padding-inline: 8px }
  .probe { grid-column: 1 / -1 }
}

.finding { min-height: 3lh; margin: 4px 0 0 }

@media (max-width: 900px) {
  .page { padding: 10px 10px 20px }
  .masthead h1 { font-size: 1.35rem }
  .board { grid-template: "stage" "day" "panel" / minmax(0, 1fr) }
}
