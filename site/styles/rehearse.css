/* The rehearsal's player, and the panels that report on it. */
.scale { margin-block: -0.4rem -0.2rem; }

.player {
  grid-template-columns: 6.5rem 1fr auto auto;
  align-items: center;

  p { display: grid; margin: 0 0 0 0.4rem; line-height: 1.25; }
}

/* Beside the buttons, a step's title would take more lines for some steps than for others. */
@media (max-width: 36rem) {
  .player p { grid-area: 2 / 1 / auto / -1; margin: 0; }
  .player > .primary { grid-column: span 2; width: 6.5rem; }
}

.timeline {
  display: flex;
  grid-column: 1 / -1;
  gap: 3px;

  button {
    display: grid;
    flex: 1;
    place-content: center;
    min-width: 0;
    height: 2.1rem;
    padding: 0;
    border-radius: 5px;
    background: linear-gradient(90deg, color-mix(in srgb, var(--primary) 32%, var(--card)) calc(var(--played) * 100%), var(--muted) 0);

    &:hover, &[aria-current="step"] { box-shadow: inset 0 0 0 2px var(--primary-text); }
  }
}

/* There's always room for two warnings, so that none moves a control as it comes or goes. An unseen
   copy of the longest holds the first row open, and the second row is as high. */
.promises .warnings {
  grid-template-rows: 1fr 1fr;

  &::before {
    content: "The speaker is too small\A They're 000 px wide and 000 high. Your minimum is 000 × 000.";
    padding: 0.4rem 0 0.4rem 1.8rem;
    visibility: hidden;
    white-space: pre-line;
  }

  &::before, > :first-child { grid-area: 1 / 1; }
  > .hint { padding: 0.4rem 0 0 1.8rem; }
}

.surprises { display: grid; grid-template-columns: 1fr 1fr; gap: 0.4rem; }

.report {
  display: grid;
  grid-template-columns: minmax(0, 1fr);
  gap: 0.4rem;

  h2, p { margin: 0; }
  th, td, th button { white-space: normal; }
  tr:has(.current) { --row-background: color-mix(in srgb, var(--primary) 12%, var(--card)); }
}

/* A badge makes its cell no wider and its row no higher. */
td .steady {
  white-space: nowrap;

  &::before { padding-inline: 0.5em; }
  .badge { margin-block: -0.25rem; }
}

/* Where the table is narrowest, the badges' room comes from between its columns. */
@media (min-width: 62.01rem) and (max-width: 70rem) {
  .report :is(th, td):not(:first-child) { padding-left: 0; }
}

@media (min-width: 62.01rem) {
  aside:has(+ .report) { grid-row: span 2; }
}

/* The interpreters and captions have no transitions, since they never move. */
@media (prefers-reduced-motion: no-preference) {
  .rehearsing :is(.person, .slides, .counter) {
    transition: left 0.45s, top 0.45s, width 0.45s, height 0.45s;
    animation: appear 0.45s;
  }

  .playing .mouth {
    transform-box: fill-box;
    transform-origin: top;
    animation: talk 0.22s infinite alternate;
  }
}

@keyframes appear { from { opacity: 0; } }
@keyframes talk { to { scale: 0.9 0.3; } }
