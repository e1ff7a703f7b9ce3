/* The sliders for her minimums, the list of priorities, and the report that they don't fit. */
.minimum {
  display: inline-flex;
  align-items: center;
  gap: 0.35em;
  padding: 0.1rem 0.55rem;
  border-radius: 1rem;
  background: var(--amber);
  color: #2a1c00;
  font-size: 0.78rem;
  font-weight: 600;
  font-variant-numeric: tabular-nums;
}

.slider {
  display: grid;
  flex: 1;
  grid-template-columns: 1fr auto;
  gap: 0.1rem 0.5rem;
  font-size: 0.86rem;
  font-weight: 400;

  > span { grid-column: 1; }
  b { grid-column: 2; text-align: right; font-variant-numeric: tabular-nums; }
  input { grid-column: 1 / -1; width: 100%; height: 1.5rem; min-height: 0; margin: 0; }
}

.priorities {
  display: grid;
  gap: 0.4rem;

  .slider { padding-left: 0.6rem; border-left: 4px solid var(--block); }
}

.impossible {
  display: grid;
  grid-template-columns: repeat(auto-fit, minmax(min(17rem, 100%), 1fr));
  align-items: center;
  gap: 1.5rem 2.5rem;
  min-height: 26rem;
  padding: clamp(1rem, 3vw, 2.5rem);
  border: 2px solid var(--destructive);
  border-radius: 0.9rem;
  background: var(--card);

  h2 { display: flex; align-items: center; gap: 0.4em; margin-bottom: 0.5rem; font-size: 1.35rem; }
  h2 svg { color: var(--destructive); }
  > svg { width: 100%; max-height: 22rem; }
  rect { vector-effect: non-scaling-stroke; stroke: var(--card); stroke-width: 2; }
  .screen { fill: #36434f; }
  .needed { fill: var(--amber); }
  .spills { fill: #ff8f85; fill-opacity: 0.88; }
}
