.ending { display: grid; gap: 10px; padding: 16px; border-radius: 14px; background: var(--panel) }

h2 { margin: 0; font: 700 1.5rem var(--font-heading); letter-spacing: 0; color: var(--hot); outline: none }
.hatched h2 { color: var(--safe) }
p { margin: 0 }

ul { display: grid; gap: 8px; margin: 0; padding: 0; list-style: none }
li { display: flex; align-items: center; gap: 12px; margin: 0; color: var(--muted-foreground) }
li :global(svg) { flex: none; width: 26px; height: 26px; color: #5a514e }
small { display: block; color: var(--muted-foreground) }

.won { color: var(--foreground) }
.won :global(svg) { color: var(--sun); fill: #ffc46644 }

.next { display: grid; grid-template-columns: 1fr auto; gap: 6px; margin-top: 4px }
.next button { min-height: 38px; padding-inline: 8px }
