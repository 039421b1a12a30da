.star { position: absolute; top: -0.45rem; right: -0.35rem; display: flex; color: var(--red-pen); font-size: 1.15rem; }
.star :global(svg) { fill: currentColor; }
