.headline { font-size: 1.125rem; }

.pile ul { display: flex; flex-wrap: wrap; gap: 0.5rem 1.25rem; }
.pile ul:not(:has(li)) { display: none; }
.pile li { display: flex; margin: 0; }
