.troubles { --ink: var(--rule); }
.ledger { --background: var(--paper); padding: 0.5rem 1rem 0.75rem; }
.row-link { display: flex; gap: 0.75rem; align-items: center; }
.sample { --nib: 70; flex: none; width: 1.75rem; }
.weak { color: var(--red-pen); font-weight: 600; }
