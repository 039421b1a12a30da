hgroup h1 { font-size: 2rem; overflow-wrap: anywhere; }
form { display: grid; gap: 1.1rem; align-content: start; max-width: none; }
.prompt-fields { display: grid; grid-template-columns: repeat(2, minmax(0, 1fr)); gap: 0.75rem; }

.sheet { --number-size: 44px; }
.picked { stroke: var(--blue-pencil); stroke-width: 70; }

.added { grid-column: 1 / -1; display: grid; gap: 0.9rem; padding-top: 1.25rem; border-top: 1px solid var(--rule); }
.added h2, .added p { margin: 0; }
.added header { display: flex; flex-wrap: wrap; gap: 0.75rem; align-items: center; justify-content: space-between; }
.added h2 { font-size: 1.35rem; }
.actions { display: flex; justify-content: center; }
