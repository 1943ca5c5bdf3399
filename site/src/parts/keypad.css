/* It keeps its height while it's empty, so that the keys stay put under the thumb. */
.ignored { height: 1rem; margin-block: -0.375rem; font-weight: 700; line-height: 1; text-align: center; }

.typed { font-size: 3.5rem; font-weight: 800; line-height: 1; text-align: center; }
.typed span { color: var(--dim); font-size: 1.5rem; }
.blank { color: var(--dim); }

.keys { display: grid; grid-template-columns: repeat(3, 1fr); gap: 0.5rem; }
.keys :global(button) { min-height: clamp(3.5rem, 8.5dvh, 4.5rem); font-size: 2rem; }

/* The smallest phones have no height to spare, so the number gives up what the warning takes. */
@media (max-height: 40rem) {
  .ignored { margin-block: -0.625rem; }
  .typed { font-size: 3rem; }
}
