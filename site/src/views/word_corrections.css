.corrected { display: grid; gap: 0.5rem; }
.corrected h3 { margin: 0; font-size: 1rem; font-weight: 600; overflow-wrap: anywhere; }
