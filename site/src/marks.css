svg { display: block; flex: none; width: 12px; height: 12px; fill: var(--foreground) }

.marks { display: flex; flex-wrap: wrap; gap: 2px 12px; margin: 0; padding: 0; list-style: none; font-size: 0.75rem; color: var(--muted-foreground) }
li { display: flex; align-items: center; gap: 4px; margin: 0 }

@media (forced-colors: active) {
  svg { fill: CanvasText }
}
