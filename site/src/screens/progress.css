.troubles { --ink: var(--rule); }
.ledger { display: grid; grid-template-columns: minmax(0, 1fr); gap: 0.6rem; padding: 0.5rem 1rem 0.75rem; }
.ledger :global(:is(div:has(> table), table, thead, tr, th, td)) { background: var(--paper); }
.row-link:hover { color: var(--red-pen); }
.row-link, .row-name { display: flex; gap: 0.75rem; align-items: center; }
.sample { --nib: 70; flex: none; width: 1.75rem; }
.weak { color: var(--red-pen); font-weight: 600; }
