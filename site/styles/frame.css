/* The page's frame: a masthead, a bench for the main work, and panels beside it. */
.app { max-width: 100rem; margin-inline: auto; padding: 0 1.75rem 3rem; }

.masthead {
  display: flex;
  flex-wrap: wrap;
  align-items: center;
  justify-content: space-between;
  gap: 0.75rem 1rem;
  margin-bottom: 1rem;
  padding-block: 0.75rem;
  border-bottom: 1px solid var(--border);

  .title { display: flex; align-items: center; gap: 0.7rem; }
  hgroup { display: block; }
  h1 { margin: 0; font-size: 1.3rem; line-height: 1.15; }
  p { margin: 0; font-size: 0.82rem; }
}

.logo {
  display: grid;
  flex: none;
  place-items: center;
  width: 2.5rem;
  height: 2.5rem;
  border-radius: 0.6rem;
  background: #24527c;
  color: var(--amber);
  outline: 1.5px dashed var(--amber);
  outline-offset: -4px;

  svg { width: 1.3rem; height: 1.3rem; }
}

.parts {
  gap: 0.25rem;
  border: 0;
  box-shadow: none;

  [role="tab"] { gap: 0.5rem; height: 2.5rem; padding: 0 1rem 0 0.55rem; border: 0; border-radius: 2rem; box-shadow: none; font-weight: 600; }
  [aria-selected="true"] { background: var(--primary); color: var(--primary-foreground); }
}

.ordinal {
  display: grid;
  place-content: center;
  width: 1.45rem;
  height: 1.45rem;
  border: 1.5px solid;
  border-radius: 50%;
  font-size: 0.78rem;
}

.unreadable {
  margin: 0 0 1rem;

  &.over { visibility: hidden; }
}

[role="tabpanel"] { margin: 0; padding: 0; }

.workbench {
  display: grid;
  grid-template-columns: minmax(0, 1fr) 21rem;
  gap: 1.75rem;
  align-items: start;

  > aside { display: grid; gap: 0.75rem; }
}

.bench { display: grid; grid-template-columns: minmax(0, 1fr); gap: 1.1rem; }

.toolbar {
  display: flex;
  flex-wrap: wrap;
  align-items: center;
  justify-content: space-between;
  gap: 0.6rem 1.25rem;
}

.panel {
  display: grid;
  gap: 0.55rem;
  padding: 0.85rem 1rem;
  border: 1px solid var(--border);
  border-radius: 0.75rem;
  background: var(--card);

  > header { display: flex; align-items: center; justify-content: space-between; gap: 0.5rem; }
  h2 { margin: 0; font-size: 1rem; }
}

.hint { margin: 0; color: var(--muted-foreground); font-size: 0.82rem; line-height: 1.4; }

.steady {
  display: grid;

  &::before { content: attr(data-longest); visibility: hidden; }
  &::before, > span { grid-area: 1 / 1; }
}

@media (max-width: 62rem) {
  .workbench { grid-template-columns: minmax(0, 1fr); }
}

@media (max-width: 36rem) {
  .app { padding-inline: 0.9rem; }
  .masthead p, .segmented svg { display: none; }
  .parts { order: 1; width: 100%; justify-content: space-between; }
  .segmented { display: flex; width: 100%; }
  .segmented button { flex: auto; height: auto; min-height: 2rem; padding: 0.2rem 0.3rem; font-size: 0.78rem; white-space: normal; }
}
