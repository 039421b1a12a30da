.prompt { display: flex; gap: 1.25rem; justify-content: space-between; }
.question { display: grid; gap: 0.4rem; align-content: start; min-width: 0; }
.question h1 { margin: 0; font-size: 2.75rem; line-height: 1.05; overflow-wrap: anywhere; }
.standing, .reminder { margin: 0; font-size: 0.9rem; }
.standing { display: flex; gap: 0.5rem; align-items: center; color: var(--muted-foreground); }
.reminder { color: var(--red-pen); font-weight: 600; }
.reading { margin-bottom: 0.5rem; }

.model { flex: none; width: 12rem; min-height: 14.25rem; }
.model-tools { display: flex; align-items: center; justify-content: space-between; margin-top: 0.25rem; }
.model-tools label { display: flex; gap: 0.4rem; align-items: center; font-size: 0.85rem; }

.covered {
  display: grid;
  gap: 0.4rem;
  place-content: center;
  justify-items: center;
  width: 100%;
  aspect-ratio: 1;
  border-style: dashed;
  background: none;
  color: var(--muted-foreground);
}

.covered:hover { background: var(--paper); color: var(--foreground); }

/* A word's model is too long to go beside the question. */
.word { flex-direction: column; gap: 0.75rem; }
.word .model { --side: 6.25rem; --number-size: 110px; display: flex; gap: 0.5rem; width: auto; min-height: 0; }
.word .model > div.paper { display: grid; grid-auto-flow: column; grid-auto-columns: minmax(0, var(--side)); }
.word .model-tools { flex-direction: column; justify-content: center; }
.word .covered { grid-auto-flow: column; width: 12rem; height: calc(var(--side) + 2px); aspect-ratio: auto; }

@media (max-width: 62rem) {
  .word .model { --side: 4.5rem; }
  .prompt { gap: 0.75rem; }
  .question h1 { font-size: 1.9rem; }
  .model { --number-size: 92px; width: 8.75rem; min-height: 11rem; }
  .model-tools button { padding-inline: 0.2rem; }
}

/* On a phone the question is kept short, so that Check is in view. */
@media (max-width: 48rem) {
  .eyebrow { display: none; }
  .question { gap: 0.25rem; }
  .question h1 { font-size: 1.6rem; }
  .reading { margin: 0; line-height: 1.25; }
  .standing, .reminder { font-size: 0.82rem; line-height: 1.25; }
  .model { min-height: 10.5rem; }
  .word { gap: 0.5rem; }
  .word .question { display: flex; flex-wrap: wrap; gap: 0.25rem 0.75rem; align-items: baseline; }
  .word .standing { width: 100%; }
}
