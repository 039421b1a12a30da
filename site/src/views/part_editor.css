.parts { display: grid; gap: 0.6rem; margin: 0; padding: 0; border: 0; }
.parts > p { margin: 0; font-size: 0.875rem; }
.part { display: grid; gap: 0.6rem; padding: 0.7rem; }
.part-name { display: flex; gap: 0.5rem; }
.part-name :global(input) { flex: 1; min-width: 0; }
.part .chips { gap: 0.3rem; align-items: center; font-size: 0.875rem; }
.part .chips > span { margin-inline-end: 0.3rem; }
.part .chip-button { padding: 0; }
.parts > .row { --gap: 0.4rem; }
.suggestion { color: var(--red-pen); }
