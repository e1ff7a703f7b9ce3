/* The warnings, and a rehearsal's promises, which have the same shape. */
.promises ul, .warnings {
  display: grid;
  gap: 0.55rem;
  margin: 0;
  padding: 0;
  font-size: 0.9rem;

  > * { display: grid; grid-template-columns: auto 1fr; align-content: start; column-gap: 0.6rem; margin: 0; }
  svg { grid-row: span 2; width: 1.2rem; height: 1.2rem; margin-top: 0.1rem; }
}

.promises li svg { color: var(--primary-text); }

.warnings .limit {
  margin-inline: -0.5rem;
  padding: 0.4rem 0.5rem;
  border-radius: 0.5rem;
  background: color-mix(in srgb, var(--amber) 20%, var(--card));

  .hint { color: inherit; }
}
