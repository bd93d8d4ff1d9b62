.incubating {
  display: flex;
  align-items: center;
  gap: 22px;
  padding: 24px 20px;
  border-radius: 14px;
  background: var(--panel);
}

.egg { flex: none; width: 104px; filter: drop-shadow(0 0 16px #f0a04b66) }
.embryo { transform-origin: 50px 72px }

h2 { font: 700 1.5rem var(--font-heading); letter-spacing: 0; outline: none }

.temperature { margin: 2px 0 12px; color: var(--safe) }
.temperature b { display: block; font-size: 2.2rem; line-height: 1.1; font-variant-numeric: tabular-nums }
.cold { color: var(--cold) }
.hot { color: var(--hot) }

.clutch { display: grid; grid-template-columns: repeat(3, 1fr); gap: 14px 6px; padding: 16px; text-align: center }
.clutch header { grid-column: 1 / -1; display: flex; align-items: center; justify-content: space-between }
.clutch h2 { margin: 0 }
.clutch .egg { width: 60px }
.clutch .temperature { margin-bottom: 0 }
.clutch .temperature b { font-size: 1.5rem }
small { color: var(--muted-foreground) }
