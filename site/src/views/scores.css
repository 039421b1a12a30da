.scores { display: grid; grid-template-columns: repeat(4, minmax(0, 1fr)); gap: 0.75rem; margin: 0; }
.scores > div { display: grid; gap: 0.35rem; align-content: start; padding: 0.9rem 1rem; }
.scores dt { margin: 0; color: var(--foreground); font-size: 1rem; font-weight: 600; }
.scores dd { margin: 0; font-size: 0.85rem; }
.scores .figure { font-family: var(--font-heading); font-size: 2.1rem; line-height: 1; }
.bar { height: 0.35rem; overflow: hidden; border-radius: 0.2rem; background: var(--red-pen); }
.bar span { display: block; height: 100%; background: var(--approved); }

@media (max-width: 48rem) {
  .scores { grid-template-columns: repeat(2, minmax(0, 1fr)); }
}
