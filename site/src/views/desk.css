.margin { display: grid; gap: 0.9rem; align-content: start; padding-top: 1.1rem; border-top: 1px solid var(--rule); }
.margin :global(h2) { margin: 0; font-size: 1.35rem; }

/* Her ink can be anywhere on the pad, so a refusal goes in the gap above the buttons. A line is kept
   for it, so that nothing moves when it comes or goes. */
.below-pad { display: grid; grid-template-rows: minmax(var(--line, 1.9rem), auto) auto; margin-top: -0.9rem; }
.below-pad > .tools { grid-row: 2; }
.refusal { align-self: center; margin: 0; color: var(--red-pen); font-weight: 600; line-height: 1.2; text-align: center; }

.keys { margin: 0; color: var(--muted-foreground); font-size: 0.8rem; text-align: center; }
.keys > span { display: inline-flex; gap: 0.35rem; align-items: center; margin-inline: 0.6rem; }

.advice { display: grid; gap: 0.55rem; margin: 0; }
.advice div { display: grid; grid-template-columns: 5.5rem 1fr; }
.advice dt { margin: 0; color: var(--red-pen); font-size: inherit; font-weight: 600; }
.advice dd { margin: 0; color: var(--muted-foreground); }

/* On a phone the sheet shrinks once it's marked, so that the corrections are in view. */
@media (max-width: 48rem) {
  .desk > .sheet.returned { grid-template-columns: minmax(0, 13.5rem) minmax(7.5rem, 1fr); align-items: end; }
  .returned .tools { flex-direction: column; }
  .returned .tools > .end { margin: 0; }
  .margin { gap: 0.7rem; padding-top: 0.8rem; }
}

/* There it also has to leave Check in view, with a refusal on one line. */
@media (max-width: 48rem) {
  main.desk { row-gap: 0.6rem; padding-top: 0.6rem; }
  .below-pad { --line: 1.4rem; }
  .refusal { margin-inline: -0.75rem; font-size: 0.82rem; }
}
