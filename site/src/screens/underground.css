.screen { gap: clamp(0.375rem, 5dvh - 1.5rem, 1.25rem); }
.pane { display: flex; flex: 1; flex-direction: column; gap: clamp(0.375rem, 1.3dvh, 0.75rem); padding: 0; }

/* Only the pane scrolls, so that the figure stays in sight, unless the window is too low for that. */
@media (min-height: 34rem) {
  .screen { flex: none; height: calc(100dvh - var(--top-bar)); }
  .pane { min-height: 0; margin: -0.25rem; padding: 0.25rem; overflow-y: auto; }
}

.panes { position: sticky; z-index: 5; bottom: 0; display: flex; gap: 0; margin: 0; border: 0; background: #000; box-shadow: none; }

.panes :global([role="tab"]) {
  flex: 1;
  min-height: 3.25rem;
  margin: 0;
  border-width: 2px 0 0;
  border-radius: 0;
  background: none;
  color: var(--dim);
}

.panes :global([aria-selected="true"]) { border-color: var(--lamp); color: var(--lamp); }
