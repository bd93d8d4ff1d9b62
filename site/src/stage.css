.stage { grid-area: stage; margin: 0; overflow: hidden; border-radius: 14px; background: var(--panel) }

/* One finger on the picture aims, so it always leaves some of the page to scroll by. */
canvas {
  display: block;
  width: 100%;
  height: clamp(360px, 100dvh - 312px, 660px);
  max-height: max(75svh, 120px);
  cursor: crosshair;
  touch-action: pinch-zoom;
  border-radius: 14px 14px 0 0;
  outline-offset: -2px;
}

figcaption {
  display: flex;
  flex-wrap: wrap;
  gap: 2px 18px;
  margin: 0;
  padding: 6px 14px;
  font-size: 0.75rem;
  color: var(--muted-foreground);
}

span { display: flex; align-items: center; gap: 6px }
.kept { display: flex; flex-wrap: wrap; gap: 2px 10px }
i { width: 18px; height: 9px; border-radius: 2px }
.warmth { background: #c9833c }
.chill { background: #4577c4 }
.barred { background: repeating-linear-gradient(135deg, #3a3436 0 3px, #e8a7a0 3px 4px) }
.cold { background: linear-gradient(90deg, #272c72, #4596b0) }
.right { background: linear-gradient(90deg, #c8f2a6, #f4f2a0) }
.hot { background: linear-gradient(90deg, #f59e3e, #bb2030) }
.safe { width: 9px; border: 1px solid #fff; border-radius: 50%; background: #176b34 }
.floor { height: 0; border-top: 2px dashed #e8a7a0 }
.good { width: 12px; height: 12px; border: 2px solid var(--good-nest); border-radius: 50% }

@media (max-width: 900px) {
  canvas { height: clamp(290px, 62vw, 460px) }
}

/* The picture keeps its colors, so its swatches do too. */
@media (forced-colors: active) {
  i { forced-color-adjust: none; outline: 1px solid CanvasText }
  .floor { outline: none; border-color: CanvasText }
}
