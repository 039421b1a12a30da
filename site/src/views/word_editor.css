.columns { --gap: 2.5rem; grid-column: 1 / -1; padding-top: 1.25rem; border-top: 1px solid var(--rule); }
form, .added-words { display: grid; gap: 1rem; align-content: start; max-width: none; }
h2, p { margin: 0; }
h2 { font-size: 1.35rem; overflow-wrap: anywhere; }
.prompt-fields { display: grid; grid-template-columns: repeat(2, minmax(0, 1fr)); gap: 0.75rem; }

.choice { display: flex; gap: 0.6rem; align-items: center; }
.sample { --nib: 70; flex: none; width: 1.5rem; }
.picked-characters { --tile: 4.3rem; }
.tile { align-content: start; }
.tile:hover > .paper { border-color: var(--rule); }
