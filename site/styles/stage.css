/* The meeting's window. --px is one of its pixels, at the scale that it's drawn. */
.window {
  --night: #12181f;
  container-type: inline-size;
  /* It's a picture of a meeting. A high-contrast theme would make the interpreters see-through. */
  forced-color-adjust: none;
  width: min(100%, max(100dvh - 21rem, 24rem) * var(--width) / var(--height));
  margin-inline: auto;
  border-radius: 10px;
  background: var(--night);
  color: #f4f6f8;
  box-shadow: 0 0 0 5px var(--night), 0 0 0 6px #46535f, 0 18px 36px -14px rgb(10 25 35 / 0.55);
}

.stage {
  --px: calc(100cqw / var(--width));
  position: relative;
  height: calc(var(--height) * var(--px));
  user-select: none;
}

.actual-size {
  max-height: max(100dvh - 18.5rem, 26rem);
  overflow: auto;
  /* Or else the browser could scroll to follow a tile that moves. */
  overflow-anchor: none;
  padding: 8px;

  .window { width: calc(var(--width) * 1px); }
}

.placed {
  position: absolute;
  left: calc(var(--x) * var(--px));
  top: calc(var(--y) * var(--px));
  width: calc(var(--w) * var(--px));
  height: calc(var(--h) * var(--px));
}

/* The gap between tiles is cut from their corners and edges, so it doesn't change their sizes. */
.tile {
  overflow: hidden;
  background: #26303b;
  clip-path: inset(calc(3 * var(--px)) round calc(10 * var(--px)));
}

.tile > svg { position: absolute; inset: 0; width: 100%; height: 100%; }

.name {
  position: absolute;
  left: calc(7 * var(--px));
  bottom: calc(7 * var(--px));
  padding: 0.1em 0.5em;
  border-radius: 0.45em;
  background: rgb(10 14 18 / 0.72);
  font-size: calc(15 * var(--px));
  line-height: 1.3;
  white-space: nowrap;
}

.speaking::after {
  content: "";
  position: absolute;
  inset: calc(3 * var(--px));
  border: calc(4 * var(--px)) solid #2fb8a6;
  border-radius: calc(10 * var(--px));
}

/* It's painted, and has square corners, so that a tile which slides under it can't show. */
.quiet-margin { background: var(--night); }

/* An interpreter's tile gives up nothing to the gap. */
.signer {
  clip-path: none;
  border-radius: calc(10 * var(--px));
  background: radial-gradient(circle at 50% 40%, #3a78a8, #24527c);

  &.partner { background: radial-gradient(circle at 50% 40%, #56738b, #3a5165); }
  .name { inset: calc(7 * var(--px)) calc(7 * var(--px)) auto auto; }
  &.active .name { background: var(--amber); color: #2a1c00; font-weight: 600; }
}

.signing-space {
  fill: rgb(255 255 255 / 0.06);
  stroke: var(--amber);
  stroke-width: 0.6;
  stroke-dasharray: 2 1.6;
}

:is(.captions, .counter) text { fill: currentColor; dominant-baseline: central; }
.captions { background: #000; color: #fff; }
.counter { font-weight: 700; text-anchor: middle; }

.head-count {
  display: flex;
  align-items: center;
  gap: 0.5rem;
  height: 2rem;
  margin: 0;
  padding: 0.2rem 0.5rem 0;
  font-size: 0.8rem;
  white-space: nowrap;

  strong { padding: 0 0.5em; border-radius: 1em; background: #36434f; }
  .who { overflow: hidden; text-overflow: ellipsis; color: #aab6c2; }
}
