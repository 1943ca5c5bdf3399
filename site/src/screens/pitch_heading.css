.pitch-heading { display: flex; gap: 0.375rem; }
.pitch-heading :global(button) { min-width: 3rem; min-height: 3rem; padding: 0 0.5rem; }

h2 { flex: 1; min-width: 0; }
h2 b { font-size: 1.75rem; font-weight: 800; }
h2 span { overflow: hidden; font-weight: 400; text-overflow: ellipsis; white-space: nowrap; }
h2 :global(svg) { color: var(--dim); }

.pitch-heading h2 :global(button) {
  justify-content: start;
  width: 100%;
  padding-inline: 0;
  border: 0;
  background: none;
}

p { margin-bottom: var(--row-gap); line-height: 1.2; }
.note { color: var(--dim); font-style: italic; overflow-wrap: anywhere; }
