.troubles { --ink: var(--rule); }
.row-link { display: inline-flex; gap: 0.75rem; align-items: center; }
.sample { --nib: 70; flex: none; width: 1.75rem; }
.weak { color: var(--red-pen); font-weight: 600; }
