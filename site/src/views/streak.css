.streak { display: inline-flex; gap: 0.2rem; }
.streak span { width: 0.5rem; height: 0.5rem; border-radius: 50%; background: var(--rule); }
.streak .done { background: var(--approved); }
