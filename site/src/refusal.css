.refusal { position: absolute; z-index: 1; grid-area: stage; inset-inline: 0; width: fit-content; margin-inline: auto }

/* It's slim enough for the gaps between the controls. */
p {
  margin: 0;
  padding: 5px 10px;
  border: 1px solid var(--hot);
  border-radius: 14px;
  background: var(--warning-soft);
  box-shadow: var(--shadow-md);
  font-size: 0.8125rem;
  line-height: 1.3;
}
