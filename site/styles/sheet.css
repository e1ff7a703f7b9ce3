/* The setup guide. It's a sheet of paper in dark mode too, and relies on no other styles. */
.guide {
  container-type: inline-size;
  padding: clamp(1.1rem, 4vw, 2.75rem);
  border-top: 8px solid #24527c;
  border-radius: 6px;
  background: #fff;
  color: #1b252e;
  box-shadow: 0 1px 3px rgb(0 0 0 / 0.14), 0 14px 32px -16px rgb(0 0 0 / 0.3);
  font: 0.92rem / 1.5 "Helvetica Neue", Arial, sans-serif;
  overflow-wrap: anywhere;
  print-color-adjust: exact;

  h2 { margin: 0; font: 700 2rem / 1.2 Georgia, "Liberation Serif", serif; }
  h3 { margin: 0 0 0.35rem; font-size: 1.05rem; }
  p { margin: 0; }
  ul { margin: 0; padding-left: 1.1rem; }
  li { margin: 0.35rem 0; }
  .note { margin-top: 1rem; padding: 0.7rem 1rem; border-radius: 6px; background: #fff4d9; white-space: pre-line; }
  .advice { display: grid; grid-template-columns: repeat(auto-fit, minmax(12rem, 1fr)); gap: 1rem 1.75rem; margin-top: 1.5rem; }
  .setup { margin-top: 1.5rem; padding-top: 1.25rem; border-top: 1px solid #d9dee2; break-inside: avoid; }

  .verdict { display: inline-block; margin-left: 0.3rem; padding: 0.1rem 0.6rem; border-radius: 1rem; font-size: 0.8rem; }
  .verdict-works { background: #d7f2e3; color: #0d5431; }
  .verdict-limited { background: #ffeab8; color: #5e4000; }
  .verdict-impossible { background: #ffdeda; color: #8c1d12; }

  .diagrams { display: grid; grid-template-columns: repeat(2, 1fr); gap: 0 1rem; }
  .diagrams.tall { grid-template-columns: repeat(4, 1fr); }
  figure { margin: 0.9rem 0 0; }
  figcaption { margin-top: 0.35rem; color: inherit; font-size: 0.85rem; }
  svg { display: block; width: 100%; border-radius: 5px; background: #12181f; outline: 2px solid #12181f; }
  rect { fill: var(--block); stroke: #12181f; stroke-width: 3; vector-effect: non-scaling-stroke; }
  text { fill: #12181f; text-anchor: middle; }
}

@container (max-width: 32rem) {
  .guide .diagrams { grid-template-columns: 1fr; }
  .guide .diagrams.tall { grid-template-columns: repeat(2, 1fr); }
}

@media print {
  .guide { padding: 0; border: 0; box-shadow: none; }
}
