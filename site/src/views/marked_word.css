.marked-word { --nib: 14; }
.red-pen { fill: none; stroke: var(--red-pen); stroke-width: 6; stroke-dasharray: 18 12; }
