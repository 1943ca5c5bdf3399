header { display: flex; align-items: center; gap: 0.375rem; height: var(--top-bar); }
header :global(button) { flex: none; min-height: 3rem; font-size: 1rem; }

.news { flex: 1; padding-left: 0.25rem; font-size: 0.9375rem; line-height: 1.15; }
h1 { font-size: 1.0625rem; }
