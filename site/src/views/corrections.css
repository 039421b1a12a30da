.verdicts { display: flex; flex-wrap: wrap; gap: 0.4rem; margin: 0; padding: 0; list-style: none; }

.verdicts li {
  display: flex;
  gap: 0.35rem;
  align-items: center;
  margin: 0;
  padding: 0.25rem 0.7rem 0.25rem 0.5rem;
  border-radius: 1rem;
  background: color-mix(in srgb, currentColor 9%, transparent);
  font-size: 0.875rem;
  font-weight: 600;
}

.verdict-right { color: var(--approved); }
.verdict-wrong { color: var(--red-pen); }
.verdict-unjudged { color: var(--muted-foreground); }

.corrections { display: grid; gap: 0.5rem; margin: 0; padding-inline-start: 1.6rem; list-style: upper-alpha; }
.corrections li { margin: 0; padding-inline-start: 0.2rem; }
.corrections li::marker { color: var(--red-pen); font-weight: 700; }

.lookalike { display: flex; gap: 0.75rem; align-items: center; margin: 0; }
.lookalike .paper { flex: none; width: 3rem; padding: 0.2rem; }

@media (max-width: 48rem) {
  .verdicts { gap: 0.25rem; }
  .verdicts li { gap: 0.2rem; padding-inline: 0.35rem 0.5rem; font-size: 0.8rem; }
}
