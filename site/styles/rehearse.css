/* The rehearsal's player, and the panels that report on it. */
.scale { margin-block: -0.4rem -0.2rem; }

.player {
  grid-template-columns: 6.5rem 1fr auto auto;
  align-items: center;

  p { display: grid; margin: 0 0 0 0.4rem; line-height: 1.25; }
}

.timeline {
  display: flex;
  grid-column: 1 / -1;
  gap: 3px;

  button {
    display: grid;
    flex: 1;
    place-content: center;
    min-width: 0;
    height: 2.1rem;
    padding: 0;
    border-radius: 5px;
    background: linear-gradient(90deg, color-mix(in srgb, var(--primary) 32%, var(--card)) calc(var(--played) * 100%), var(--muted) 0);

    &:hover, &[aria-current="step"] { box-shadow: inset 0 0 0 2px var(--primary-text); }
  }
}

.surprises { display: grid; grid-template-columns: 1fr 1fr; gap: 0.4rem; }

.report {
  display: grid;
  grid-template-columns: minmax(0, 1fr);
  gap: 0.4rem;

  h2, p { margin: 0; }
  th, td, th button { white-space: normal; }
  tr:has(.current) { --row-background: color-mix(in srgb, var(--primary) 12%, var(--card)); }
}

@media (min-width: 62.01rem) {
  aside:has(+ .report) { grid-row: span 2; }
}

/* The interpreters and captions have no transitions, since they never move. */
@media (prefers-reduced-motion: no-preference) {
  .rehearsing :is(.person, .slides, .counter) {
    transition: left 0.45s, top 0.45s, width 0.45s, height 0.45s;
    animation: appear 0.45s;
  }

  .playing .mouth {
    transform-box: fill-box;
    transform-origin: top;
    animation: talk 0.22s infinite alternate;
  }
}

@keyframes appear { from { opacity: 0; } }
@keyframes talk { to { scale: 0.9 0.3; } }
