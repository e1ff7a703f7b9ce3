/* The sliders for her minimums, and the list of priorities. */
.minimum {
  display: inline-flex;
  align-items: center;
  gap: 0.35em;
  padding: 0.1rem 0.55rem;
  border-radius: 1rem;
  background: var(--amber);
  color: #2a1c00;
  font-size: 0.78rem;
  font-weight: 600;
  font-variant-numeric: tabular-nums;
}

.slider {
  display: grid;
  flex: 1;
  grid-template-columns: 1fr auto;
  gap: 0.1rem 0.5rem;
  font-size: 0.86rem;
  font-weight: 400;

  b { font-variant-numeric: tabular-nums; }
  input { grid-column: 1 / -1; width: 100%; height: 1.5rem; min-height: 0; margin: 0; }
}

.priorities {
  display: grid;
  gap: 0.4rem;

  .slider { padding-left: 0.6rem; border-left: 4px solid var(--block); }
}
