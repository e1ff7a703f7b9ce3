/* The tools around the stage while she arranges it. */
.arranging > .panel { margin-top: -0.25rem; padding-block: 0.4rem 0.6rem; gap: 0.4rem; }

/* The warnings are beside the verdict, so that a low window has room for both. */
.judgment {
  display: flex;
  flex-wrap: wrap;
  align-items: start;
  gap: 0.4rem 1.5rem;
  padding-bottom: 0.4rem;
  border-bottom: 1px solid var(--border);

  .warnings { flex: 1 1 22rem; gap: 0.15rem; }
  .warnings .limit { padding-block: 0.15rem; }
  .warnings .limit > * { line-height: 1.25; }
}

/* It's as high as a warning, so the first of those moves nothing. */
.screen-verdict {
  --gap: 0.6rem;
  min-height: 2.5rem;

  .badge { font-size: 0.88rem; font-weight: 600; }
  .steady::before { padding-inline: 0.6em; font-size: 0.88rem; font-weight: 600; }
}

.finding {
  display: grid;
  flex-basis: 100%;
  gap: 0.2rem;

  p:not(.hint) { margin: 0; font-size: 0.88rem; line-height: 1.4; }
  .offers { --gap: 0.4rem; }
}

/* A mark sits on its button's corner and takes no room, so nothing moves as it comes or goes. */
.situations {
  overflow: visible;

  button { position: relative; }

  .limit-mark {
    position: absolute;
    top: -0.6rem;
    right: -0.1rem;
    z-index: 1;
    padding: 0.15rem;
    border-radius: 50%;
    background: var(--amber);
    color: #2a1c00;

    svg { display: block; width: 0.8rem; height: 0.8rem; color: inherit; }
  }
}

.notes {
  display: flex;
  flex-wrap: wrap;
  gap: 0.3rem 1.25rem;
  margin: 0;
  padding: 0;
  list-style: none;
  font-size: 0.88rem;

  li { display: flex; align-items: center; gap: 0.4em; margin: 0; }
  svg { flex: none; color: #c27a00; }
  .fine svg { color: var(--primary-text); }
}

/* An empty list takes no room, but is still there for a screen reader to watch. */
.arranging :is(.warnings, .notes, .finding):empty { position: absolute; }

.starters { --gap: 0.4rem; }
.switches { --gap: 1.1rem; }

.handles { position: absolute; inset: 0; touch-action: none; }
.actual-size .handles { touch-action: auto; }

.handle {
  border-radius: calc(10 * var(--px));
  outline-offset: -1px;

  &:hover { outline: 2px solid var(--block); }
  &.selected { z-index: 1; outline: 2px solid var(--block); }
  &:focus-visible { outline: 3px solid #fff; box-shadow: 0 0 0 5px var(--block); }
}

/* A label stops shrinking before its block does, and is cut short so that it covers no other. */
.tag {
  position: absolute;
  top: calc(3 * var(--px));
  left: calc(3 * var(--px));
  max-width: calc(100% - 3 * var(--px));
  max-height: calc(100% - 3 * var(--px));
  padding: 0.1em min(0.6em, 10%);
  overflow: hidden;
  text-overflow: ellipsis;
  border-radius: calc(10 * var(--px)) 0;
  background: var(--block);
  color: #12181f;
  font-size: clamp(0.5rem, 14 * var(--px), 0.75rem);
  line-height: 1.3;
  font-weight: 600;
}

.wish {
  border: 2px dashed #fff;
  border-radius: calc(10 * var(--px));
  box-shadow: 0 0 0 1px #12181f, inset 0 0 0 1px #12181f;
}

/* A grip fills its block, and each side in its name pins it to that edge. */
.grip {
  --size: 14px;
  position: absolute;
  inset: 0;
  cursor: move;

  &[data-grip*="top"] { top: calc(var(--size) / -2); bottom: auto; height: var(--size); cursor: ns-resize; }
  &[data-grip*="bottom"] { bottom: calc(var(--size) / -2); top: auto; height: var(--size); cursor: ns-resize; }
  &[data-grip*="left"] { left: calc(var(--size) / -2); right: auto; width: var(--size); cursor: ew-resize; }
  &[data-grip*="right"] { right: calc(var(--size) / -2); left: auto; width: var(--size); cursor: ew-resize; }
  &[data-grip*="_"] { border: 2px solid #12181f; border-radius: 50%; background: var(--block); cursor: nesw-resize; }
  &[data-grip="top_left"], &[data-grip="bottom_right"] { cursor: nwse-resize; }
}

.handle:not(.selected) .grip:not([data-grip="body"]) { display: none; }

@media (pointer: coarse) {
  .grip { --size: 22px; }
}

.fields {
  display: flex;
  flex-wrap: wrap;
  align-items: center;
  gap: 0.4rem 0.9rem;

  b { padding-left: 0.55rem; border-left: 4px solid var(--block); font-size: 0.9rem; }
  label { display: flex; align-items: center; gap: 0.4rem; color: var(--muted-foreground); font-size: 0.82rem; font-weight: 400; }
  input { width: 3.7rem; height: 1.9rem; min-height: 0; padding: 0 0.45rem; color: var(--foreground); }
}

@media (max-width: 36rem) {
  .fields { display: grid; grid-template-columns: 1fr 1fr; width: 100%; }
  .fields b { grid-column: 1 / -1; }
  .fields label { justify-content: space-between; }
  .starters .hint { width: 100%; }
}

.arranging { grid-auto-rows: max-content; }

/* The stage stays in view while she scrolls through her needs. */
@media (min-width: 62rem) and (min-height: 44rem) {
  .arranging { position: sticky; top: 0.75rem; }
}
