.screen { gap: clamp(0.5rem, 2dvh, 1.25rem); }
.pane { display: flex; flex: 1; flex-direction: column; gap: clamp(0.375rem, 1.3dvh, 0.75rem); padding: 0; }
