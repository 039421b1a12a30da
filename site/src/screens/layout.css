.shell, .shell > header { background: var(--desk); }
.shell > header { border-color: var(--rule); }
.brand { font-family: var(--font-heading); font-size: 1.15rem; }
.seal { --ink: #fffdf8; --nib: 105; width: 1.75rem; padding: 0.3rem; border-radius: 4px; background: #c8401f; }
nav a[aria-current] { background: var(--paper); color: var(--red-pen); }

/* On a tablet, five links with their icons would leave no room for the name. */
@media (48rem < width <= 54rem) {
  nav a > :global(svg) { display: none; }
}
