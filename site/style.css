@import "stet/look";

/* The page is a proofreader's desk: black ink on paper, corrected in vermilion. */
@palette { color: #c8401f; gray: warm; buttons: ink }

:root {
  --font-heading: "Iowan Old Style", "Palatino Linotype", Palatino, Georgia, "Liberation Serif", serif;
  --font-size: 15px;
  --radius: 8px;
  --desk: light-dark(#f5f0e6, #191715);
  --paper: light-dark(#fffdf8, #262320);
  --rule: light-dark(#ddd0b8, #4b443b);
  --ink: light-dark(#23201d, #f0e9dc);
  --faint-ink: light-dark(#e9e2d3, #3d3832);
  --red-pen: light-dark(#c8401f, #ff8566);
  --blue-pencil: light-dark(#cde0ec, #2d4656);
  --approved: light-dark(#2c6e49, #7ccb9c);
}

html, body { background: var(--desk); }

:is(.tools, .row, main > header) > button:not(.primary, .ghost) {
  background: var(--paper);
  box-shadow: inset 0 0 0 1px var(--rule);
}

h1, h2 { font-family: var(--font-heading); }

.eyebrow {
  margin: 0;
  color: var(--muted-foreground);
  font-size: 0.78rem;
  font-weight: 600;
  letter-spacing: 0.08em;
  text-transform: uppercase;
}

.reading { margin: 0; color: var(--muted-foreground); font-size: 1.2rem; }

/* Paper and ink */

.paper {
  position: relative;
  border: 1px solid var(--rule);
  border-radius: 4px;
  background: var(--paper);
}

.square { display: block; width: 100%; aspect-ratio: 1; user-select: none; }
.guides { fill: none; stroke: var(--rule); stroke-dasharray: 5 5; vector-effect: non-scaling-stroke; }

.ink {
  fill: none;
  stroke: var(--ink);
  stroke-width: var(--nib, 54);
  stroke-linecap: round;
  stroke-linejoin: round;
}

.ink.lit { stroke: var(--red-pen); }
.ink.faint { stroke: var(--faint-ink); }

.pad { --nib: 26; cursor: crosshair; touch-action: none; }
.pad .faint { stroke-width: 52; }
.invitation { fill: var(--muted-foreground); font-size: 32px; text-anchor: middle; }

.demonstration { --nib: 44; }

.stroke-number {
  fill: var(--red-pen);
  stroke: var(--paper);
  stroke-width: 16;
  paint-order: stroke;
  font-size: var(--number-size, 72px);
  font-weight: 700;
  text-anchor: middle;
  dominant-baseline: central;
}

@media (prefers-reduced-motion: no-preference) {
  .writing { stroke-dasharray: 1 2; animation: write 0.48s ease-in-out backwards; }
}

@keyframes write {
  from { stroke-dashoffset: 1; opacity: 0; }
  4% { opacity: 1; }
  to { stroke-dashoffset: 0; }
}

/* Rows of small characters */

.tiles {
  display: grid;
  grid-template-columns: repeat(auto-fill, minmax(var(--tile, 5.5rem), 1fr));
  gap: 1rem 0.75rem;
  margin: 0;
  padding: 0;
  list-style: none;
}

.tiles.word-tiles { --tile: 7rem; }
.word-tiles .tile > .paper { padding: 0.6rem 0.4rem; }
.tiles > li { min-width: 0; margin: 0; }

.tile {
  position: relative;
  display: grid;
  grid-template-columns: minmax(0, 1fr);
  gap: 0.25rem;
  justify-items: center;
  width: 100%;
  padding: 0;
  color: inherit;
  text-align: center;
  text-decoration: none;
}

.tile > .paper { width: 100%; padding: 10%; transition: border-color 0.15s; }
.tile:hover > .paper { border-color: var(--red-pen); }
.caption { max-width: 100%; font-size: 0.8rem; line-height: 1.2; overflow-wrap: anywhere; }

.flag {
  position: absolute;
  top: -0.55rem;
  padding: 0 0.35rem;
  border-radius: 0.5rem;
  background: var(--red-pen);
  color: var(--paper);
  font-size: 0.68rem;
  font-weight: 700;
  white-space: nowrap;
}

/* A large sheet to write on, with a column beside it. The drill and the tutor's screen share it. */

.desk {
  display: grid;
  grid-template-columns: minmax(22rem, clamp(22rem, 100dvh - 13rem, 36rem)) minmax(20rem, 31rem);
  grid-template-rows: auto 1fr;
  gap: 1.25rem 2.5rem;
  align-content: start;
  justify-content: center;
  padding: 1.75rem 1.5rem;
}

.desk > .sheet { grid-area: 1 / 1 / 3 / 2; display: grid; gap: 0.9rem; align-content: start; }
.sheet > .paper { box-shadow: 0 1px 2px rgb(60 40 10 / 0.08), 0 10px 28px -12px rgb(60 40 10 / 0.25); }
.tools { display: flex; gap: 0.5rem; }
.tools > .end { margin-inline-start: auto; }
.tools > button { min-height: 2.75rem; }
.tools > .primary { min-width: 7rem; }

@media (max-width: 48rem) {
  .desk {
    grid-template-columns: minmax(0, 32rem);
    grid-template-rows: none;
    gap: 0.9rem;
    padding: 0.9rem 1rem 1.5rem;
  }

  .desk > .sheet { grid-area: auto; }
  .tools > .primary { min-width: 5rem; }
  .invitation { font-size: 42px; }
  .tiles { --tile: 4.75rem; }
}

/* Buttons that are switched on and off, in a row that wraps */

.chips { display: flex; flex-wrap: wrap; gap: 0.4rem; }

.chip-button {
  display: inline-flex;
  flex: none;
  gap: 0.35rem;
  align-items: center;
  justify-content: center;
  width: auto;
  min-width: 2.1rem;
  min-height: 2.1rem;
  padding: 0 0.7rem;
  border: 1px solid var(--rule);
  border-radius: 1.1rem;
  background: var(--paper);
  font-size: 0.875rem;
}

.chip-button:hover { border-color: var(--red-pen); }

.chip-button[aria-pressed="true"] {
  border-color: var(--red-pen);
  background: color-mix(in srgb, var(--red-pen) 14%, var(--paper));
  box-shadow: inset 0 0 0 1px var(--red-pen);
}

/* Screens that are read from top to bottom */

.flow { max-width: 66rem; }
.flow > section { border-color: var(--rule); }
.flow h1 { font-size: 2rem; }
.flow h2 { font-size: 1.35rem; }
