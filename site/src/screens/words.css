.question { display: grid; gap: 0.75rem; }

/* Several characters share the pad, so they need a finer pen. */
.fine :global(.pad) { --nib: 14; }
.fine .faint { stroke-width: 26; }
