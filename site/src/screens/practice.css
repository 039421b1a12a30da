.margin { display: grid; gap: 0.9rem; align-content: start; padding-top: 1.1rem; border-top: 1px solid var(--rule); }
.margin :global(h2) { margin: 0; font-size: 1.35rem; }

.advice { display: grid; gap: 0.55rem; margin: 0; }
.advice div { display: grid; grid-template-columns: 5.5rem 1fr; }
.advice dt { margin: 0; color: var(--red-pen); font-size: inherit; font-weight: 600; }
.advice dd { margin: 0; color: var(--muted-foreground); }
