.screen { gap: clamp(0.375rem, 5dvh - 1.5rem, 1.25rem); }
.pane { --row-gap: clamp(0.375rem, 1.3dvh, 0.75rem); display: flex; flex: 1; flex-direction: column; gap: var(--row-gap); padding: 0; }

/* Only the pane scrolls, so that the figure stays in sight, unless the window is too low for that. */
@media (min-height: 34rem) {
  .screen { flex: 1 1 0px; min-height: 0; }
  .pane, .details { min-height: 0; margin: -0.25rem -0.75rem; padding: 0.25rem 0.75rem; overflow-y: auto; }

  /* A phone shows no scroll bar, so a glow says that there's more. The black at the end covers it. */
  .details {
    min-height: var(--thumb);
    background:
      linear-gradient(#0000, #000 20%) bottom / 100% 2rem no-repeat local,
      linear-gradient(#0000, #ffb54770) bottom 1px left / 100% 1.5rem no-repeat;
  }
}

.panes { position: sticky; z-index: 5; bottom: 0; display: flex; gap: 0; margin: 0; border: 0; background: #000; box-shadow: none; }

.panes :global([role="tab"]) {
  flex: 1;
  min-height: 3.25rem;
  margin: 0;
  border-width: 2px 0 0;
  border-radius: 0;
  background: none;
  color: var(--dim);
}

.panes :global([aria-selected="true"]) { border-color: var(--lamp); color: var(--lamp); }

/* On the smallest phones, this makes room for a rope and a line of a note. */
@media (max-height: 40rem) {
  .screen { gap: 0.25rem; line-height: 1.2; }
  .pane { --row-gap: 0.25rem; }
  .pane :global(:is(.rope-row, .actions) > button) { padding-block: 0; }
  .pane :global(.tally .numeral) { padding-block: 0.125rem; }
  .pane :global(.actions > .minor) { flex-basis: 4rem; }
  .panes :global([role="tab"]) { min-height: 3rem; }
}
