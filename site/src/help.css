.help { width: 760px; max-width: calc(100vw - 20px) }

h2 { font: 700 1.5rem var(--font-heading); letter-spacing: 0; outline: none }
h3 { margin: 0; font-size: 1rem; color: var(--sun) }

.topics { display: grid; grid-template-columns: repeat(auto-fit, minmax(250px, 1fr)); gap: 18px 28px }
.topics :is(p, ul, :global(dl)) { margin: 6px 0 0 }
