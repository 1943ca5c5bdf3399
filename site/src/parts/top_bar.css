header { display: flex; align-items: center; gap: 0.375rem; height: var(--top-bar); }
header :global(button) { flex: none; min-width: 3rem; min-height: min(3rem, var(--top-bar) - 0.5rem); padding-inline: 0.5rem; font-size: 1rem; }

/* This has room for "hold it longer", so that a tap doesn't move the buttons. */
header :global(button.hold) { width: 6rem; padding: 0; }

.news { flex: 1; font-size: min(4vw, 0.9375rem); line-height: 1.15; }
h1 { font-size: 1.0625rem; }
