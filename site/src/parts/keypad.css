.typed { font-size: 3.5rem; font-weight: 800; line-height: 1; text-align: center; }
.typed span { color: var(--dim); font-size: 1.5rem; }
.blank { color: var(--dim); }

.keys { display: grid; grid-template-columns: repeat(3, 1fr); gap: 0.5rem; }
.keys :global(button) { min-height: clamp(3.5rem, 8.5dvh, 4.5rem); font-size: 2rem; }
