.margin { display: grid; gap: 0.9rem; align-content: start; padding-top: 1.1rem; border-top: 1px solid var(--rule); }
.margin :global(h2) { margin: 0; font-size: 1.35rem; }

/* It's written on the paper, where a phone has it in view, and she can see and write through it. */
.refusal { position: absolute; inset: auto 0.5rem 4%; margin: 0; pointer-events: none; }
.refusal { color: var(--red-pen); font-weight: 600; text-align: center; }

.keys { margin: 0; color: var(--muted-foreground); font-size: 0.8rem; text-align: center; }
.keys > span { display: inline-flex; gap: 0.35rem; align-items: center; margin-inline: 0.6rem; }

.advice { display: grid; gap: 0.55rem; margin: 0; }
.advice div { display: grid; grid-template-columns: 5.5rem 1fr; }
.advice dt { margin: 0; color: var(--red-pen); font-size: inherit; font-weight: 600; }
.advice dd { margin: 0; color: var(--muted-foreground); }

/* On a phone the sheet shrinks once it's marked, so that the corrections are in view. */
@media (max-width: 48rem) {
  .desk > .sheet.returned { grid-template-columns: minmax(0, 13.5rem) minmax(7.5rem, 1fr); align-items: end; }
  .returned .tools { flex-direction: column; }
  .returned .tools > .end { margin: 0; }
  .margin { gap: 0.7rem; padding-top: 0.8rem; }
}
