.prompt { display: flex; gap: 1.25rem; justify-content: space-between; }
.question { display: grid; gap: 0.4rem; align-content: start; min-width: 0; }
.question h1 { margin: 0; font-size: 2.75rem; line-height: 1.05; overflow-wrap: anywhere; }

.model { flex: none; width: 12rem; min-height: 14.25rem; }
.model-tools { display: flex; align-items: center; justify-content: space-between; margin-top: 0.25rem; }
.model-tools label { display: flex; gap: 0.4rem; align-items: center; font-size: 0.85rem; }

.covered {
  display: grid;
  gap: 0.4rem;
  place-content: center;
  justify-items: center;
  width: 100%;
  aspect-ratio: 1;
  border-style: dashed;
  background: none;
  color: var(--muted-foreground);
}

.covered:hover { background: var(--paper); color: var(--foreground); }

.margin { display: grid; gap: 0.9rem; align-content: start; padding-top: 1.1rem; border-top: 1px solid var(--rule); }
.margin :global(h2) { margin: 0; font-size: 1.35rem; }

.advice { display: grid; gap: 0.55rem; margin: 0; }
.advice div { display: grid; grid-template-columns: 5.5rem 1fr; }
.advice dt { margin: 0; color: var(--red-pen); font-size: inherit; font-weight: 600; }
.advice dd { margin: 0; color: var(--muted-foreground); }

@media (max-width: 48rem) {
  .prompt { gap: 0.75rem; }
  .question h1 { font-size: 1.9rem; }
  .model { width: 8.75rem; min-height: 11rem; }
  .model-tools button { padding-inline: 0.2rem; }
}
