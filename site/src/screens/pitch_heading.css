.pitch-heading { display: flex; gap: 0.375rem; }
h2 { flex: 1; min-width: 0; }
h2 b { font-size: 1.75rem; font-weight: 800; }
