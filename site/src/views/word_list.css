.glyphs { --nib: 70; display: flex; justify-content: center; }
.glyphs > :global(svg) { width: 1.9rem; min-width: 0; }
.row h2 { margin: 0; font-size: 1.35rem; }
