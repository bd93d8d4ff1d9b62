@import "stet/look";

@palette { color: #f0a04b; gray: warm }

:root {
  --font-heading: "Iowan Old Style", "Palatino Linotype", Palatino, Georgia, serif;
  --radius: 10px;
  --safe: #d5f2a4;
  --cold: #7cc0ee;
  --hot: #ff9d6e;
  --sun: #ffc466;
  --good-nest: #ff7ad9;
  --panel: #1e1a1a;
}

.page { max-width: 1500px; margin: 0 auto; padding: 12px 20px 20px }

.masthead {
  display: flex;
  flex-wrap: wrap;
  align-items: center;
  gap: 8px 16px;
  margin-bottom: 12px;

  hgroup { flex: 1 1 200px }
  h1 { font-size: 1.7rem; letter-spacing: 0; color: #ffe7c7 }
  p { margin: 0 }
}

.board {
  position: relative;
  display: grid;
  grid-template: "stage panel" auto "day panel" auto / minmax(0, 1fr) 360px;
  gap: 12px 20px;
}

/* The panel takes its height from the picture and the chart, and a long notebook scrolls. */
.panel { grid-area: panel; display: flex; flex-direction: column; gap: 12px; contain: size }

/* On a narrow screen the controls come straight after the picture, so that both are in sight. */
@media (max-width: 900px) {
  .page { padding: 8px 10px 20px }
  .masthead { margin-bottom: 8px }
  .masthead h1 { font-size: 1.35rem }
  .board { display: flex; flex-direction: column; gap: 8px }
  .panel { display: contents }
  .day { order: 1 }
  .brief { order: 2 }
  .notes { order: 3 }
}
