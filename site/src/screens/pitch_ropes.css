.ways-to-rig > :global(button) { padding-block: 0; }

/* This row can scroll, and a thumb that drags it mustn't be taken for one that holds. */
.ways-to-rig > :global(.hold) { touch-action: pan-y; }

/* What the bags lack has to be read by a lamp, so it isn't faded with the rest of its button. */
button:disabled { gap: 0; background: none; color: var(--dim); line-height: 1; opacity: 1; }
