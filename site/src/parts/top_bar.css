header { display: flex; align-items: center; gap: 0.375rem; height: var(--top-bar); }
header :global(button) { flex: none; min-width: 3rem; min-height: min(3rem, var(--top-bar) - 0.5rem); padding-inline: 0.5rem; font-size: 1rem; }

.news { flex: 1; font-size: min(4vw, 0.9375rem); line-height: 1.15; }
h1 { font-size: 1.0625rem; }
