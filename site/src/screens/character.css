.introduction { display: flex; flex-wrap: wrap; gap: 1.25rem 2rem; align-items: center; }
.introduction > .paper { --number-size: 56px; width: 16rem; }
.introduction > .stack { --gap: 0.5rem; flex: 1 1 14rem; min-width: 0; }
.introduction h1 { margin: 0; font-size: 2.75rem; line-height: 1.05; overflow-wrap: anywhere; }
.introduction .row { margin-top: 0.75rem; }
.star-switch { display: flex; gap: 0.4rem; align-items: center; }

.steps .tile { align-content: start; }
.steps .tile:hover > .paper { border-color: var(--rule); }
.pen-down { fill: var(--paper); stroke: var(--red-pen); stroke-width: 26; }
