.marked { --nib: 26; }
.model { stroke: var(--blue-pencil); stroke-width: 56; }
.model.missing { stroke: var(--red-pen); stroke-width: 18; stroke-dasharray: 1 34; }

.arrow, .flower { fill: none; stroke: var(--red-pen); stroke-width: 9; stroke-linecap: round; stroke-linejoin: round; }
.flower { animation-duration: 1.1s; }

.fine .model { stroke-width: 30; }
.fine .model.missing { stroke-width: 12; stroke-dasharray: 1 20; }
.fine .arrow { stroke-width: 6; }

.tag circle { fill: var(--paper); stroke: var(--red-pen); stroke-width: 5; }
.tag text { fill: var(--red-pen); font-size: 34px; font-weight: 700; text-anchor: middle; dominant-baseline: central; }

@media (max-width: 48rem) {
  .tag > * { scale: 1.45; }
}
