.refusal { position: absolute; z-index: 1; grid-area: stage; inset-inline: 0; width: fit-content; margin-inline: auto }

/* It looks like a toast, but is slim enough for the gaps between the controls, and doesn't slide in. */
.toast { margin: 0; padding: 5px 10px; border-color: var(--hot); font-size: 0.8125rem; line-height: 1.3; animation: none }
