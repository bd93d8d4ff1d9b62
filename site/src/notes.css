.notes { --background: var(--panel); min-height: 130px; overflow: auto; padding: 12px 14px; border-radius: 14px; background: var(--panel) }

header { display: flex; align-items: baseline; justify-content: space-between; gap: 8px; margin-bottom: 6px }
h2 { margin: 0; font-size: 1.05rem }
.sun { margin: 0; font-size: 0.8125rem; color: var(--sun) }

.notes :global(:is(th, td)) { height: 26px; padding: 0 3px; font-size: 0.8125rem; white-space: nowrap }
.notes :global(tbody tr) { position: relative }
.notes :global(tr:has([aria-current])) { background: #ffffff12 }

.notes :global(.marks) { margin-bottom: 6px }
.reading { display: flex; align-items: center; justify-content: space-between }

/* The button covers its whole row. */
.link::after { content: ""; position: absolute; inset: 0 }

.verdict-safe { color: var(--safe) }
.verdict-cold { color: var(--cold) }
.verdict-hot { color: var(--hot) }

ol { display: grid; gap: 8px; margin: 0; padding-left: 20px; color: var(--muted-foreground) }
li { margin: 0 }
li b { color: var(--foreground) }
