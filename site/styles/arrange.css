/* The tools around the stage while she arranges it. */
.adjustments {
  display: flex;
  flex-wrap: wrap;
  gap: 0.3rem 1.25rem;
  margin: 0;
  padding: 0;
  list-style: none;
  font-size: 0.88rem;

  li { display: flex; align-items: center; gap: 0.4em; margin: 0; }
  svg { flex: none; color: #c27a00; }
  .fine svg { color: var(--primary-text); }
}

.starters { --gap: 0.4rem; }
