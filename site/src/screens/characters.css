.sample { --nib: 80; --ink: var(--rule); width: 1.25rem; }

@media (max-width: 48rem) {
  .chips { flex-wrap: nowrap; overflow-x: auto; padding-bottom: 0.4rem; }
}
