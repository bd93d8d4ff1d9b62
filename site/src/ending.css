.ending { display: grid; gap: 10px; padding: 16px; border-radius: 14px; background: var(--panel) }

h2 { margin: 0; font: 700 1.5rem var(--font-heading); letter-spacing: 0; color: var(--hot); outline: none }
.hatched h2 { color: var(--safe) }
p { margin: 0 }

ul { display: grid; gap: 8px; margin: 0; padding: 0; list-style: none }
li { display: flex; align-items: center; gap: 12px; margin: 0; color: var(--muted-foreground) }
li :global(svg) { flex: none; width: 26px; height: 26px; color: #5a514e }
small { display: block; color: var(--muted-foreground) }

.won { color: var(--foreground) }
.won :global(svg) { color: var(--sun); fill: #ffc46644 }

.nests { display: grid; grid-template-columns: repeat(3, 1fr); gap: 6px }
.nests button { display: grid; gap: 0; padding: 5px 2px; border: 1px solid #4a4240; border-radius: 10px; line-height: 1.3; text-align: center }
.nests button:is(:hover, [aria-current]) { background: #ffffff12 }
.nests b { font-weight: 400 }

.fate-hatched { color: var(--safe) }
.fate-too_cold { color: var(--cold) }
.fate-too_hot, .fate-too_changeable { color: var(--hot) }

.spared { display: flex; align-items: center; gap: 8px }
.spared.new { font-weight: 600; color: var(--sun) }

.instead { margin-bottom: -4px; font-size: 0.8125rem }
.good button { border: 2px solid var(--good-nest) }
.good small { color: var(--foreground) }

.next { display: grid; grid-template-columns: 1fr auto; gap: 6px; margin-top: 4px }
.next button { min-height: 38px; padding-inline: 8px }

@media (forced-colors: active) {
  li :global(svg) { color: CanvasText }
  .won :global(svg) { color: CanvasText; fill: currentColor }
  .nests button[aria-current] { background: Highlight; color: HighlightText }
  .nests [aria-current] * { color: inherit }
}
