.relatives { display: grid; gap: 1rem; margin-top: 0.5rem; }
.relatives h3 { margin: 0; font-size: 1rem; font-weight: 600; }
.relatives em { color: var(--red-pen); font-style: normal; }
.relatives .tiles { --tile: 4.3rem; gap: 0.6rem 0.5rem; }

/* It's drawn like the cover on the prompt's model. */
.cover {
  display: grid;
  place-items: center;
  aspect-ratio: 1;
  border-style: dashed;
  background: none;
  color: var(--muted-foreground);
  font-size: 1.25rem;
}
