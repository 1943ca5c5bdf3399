.panel {
  --ground: #0d0c0a;
  --part-gap: 0.75rem;
  --pinned: calc(var(--thumb) + 1.5rem);

  width: min(100%, 30rem);
  max-height: 96dvh;
  margin-inline: auto;
  padding: 1rem 0.75rem;
  border: 1px solid var(--edge);
  background: var(--ground);
  color: var(--chalk);
}

.panel::backdrop { background: #000c; }
.contents { display: flex; flex-direction: column; gap: var(--part-gap); }
h2 { font-size: 1.25rem; outline: none; overflow-wrap: anywhere; }
.contents :global(form) { display: flex; flex-direction: column; gap: 0.75rem; }
.contents :global(form > button) { align-self: stretch; }

/* A long sheet scrolls behind its last row of buttons. */
.panel:has(:global(.foot)) { padding-bottom: 0; scroll-padding-bottom: 6rem; }
.contents > :global(.foot) { position: sticky; bottom: 0; padding-block: 0.5rem 1rem; background: var(--ground); }
