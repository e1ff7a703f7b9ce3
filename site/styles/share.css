/* The options beside the guide, which come first on a narrow screen. */
@media (min-width: 62.01rem) {
  .sharing > aside { position: sticky; top: 1rem; order: 1; }
}

.sharing textarea { min-height: 5.5rem; }
.included { display: grid; grid-template-columns: 1fr 1fr; gap: 0.4rem; }

@media print {
  .masthead, .unreadable, .workbench > aside { display: none; }
  .app { padding: 0; }
  .workbench { display: block; }
}
