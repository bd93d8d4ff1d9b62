nav { display: flex; gap: 4px }

nav button {
  display: grid;
  flex: auto;
  justify-items: center;
  gap: 2px;
  width: auto;
  padding: 5px 10px;
  border-radius: 10px;
  font-size: 0.8125rem;
  white-space: nowrap;
  color: var(--muted-foreground);
}

nav button:hover { background: var(--panel) }
nav button[aria-current] { background: #33292a; color: var(--foreground) }

.feathers, .feathers span { display: flex; color: #5a514e }
.feathers :global(svg) { width: 14px; height: 14px }
.feathers .won { color: var(--sun) }

.brief { display: grid; grid-template-columns: 1fr auto auto; align-items: center; gap: 2px }
h2 { margin: 0; font: 700 1.3rem var(--font-heading); letter-spacing: 0 }
small { font: 0.75rem var(--font-sans); color: var(--muted-foreground); white-space: nowrap }
p { grid-column: 1 / -1; margin: 0; color: var(--muted-foreground) }

/* It keeps its room, so that the buttons don't move under the last probe's click. */
.too-late { visibility: hidden }

.record { display: flex; align-items: center; gap: 6px; font-size: 0.8125rem; color: var(--sun) }

@media (max-width: 900px) {
  nav button { padding-inline: 5px }
}

@media (max-width: 800px) {
  nav { order: 1; flex: 1 0 100%; gap: 0 }
  nav button { padding: 5px 2px; font-size: 0.6875rem }
}

/* Six names fit a phone's row only with a line for each word. */
@media (max-width: 460px) {
  nav button { flex: 1 }
  .name { width: min-content; line-height: 1.15; text-align: center; white-space: normal }
}

@media (forced-colors: active) {
  .feathers, .feathers span, .feathers .won { color: inherit }
  .won :global(svg) { fill: currentColor }
}
