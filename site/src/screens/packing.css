.packed { display: grid; grid-template-columns: repeat(auto-fill, minmax(10rem, 1fr)); gap: 0.5rem; outline: none; }

.packed li {
  display: flex;
  align-items: center;
  justify-content: space-between;
  padding-left: 0.75rem;
  border: 1px solid var(--edge);
  border-radius: var(--radius);
}

.packed :global(button) { min-height: 3rem; border: 0; background: none; color: var(--dim); }

.colours { display: grid; grid-template-columns: repeat(4, 1fr); gap: 0.375rem; }
.colours :global(button) { min-height: 2.75rem; padding: 0; font-size: 0.9375rem; }
.colours :global([aria-pressed="true"]) { border: 3px solid currentColor; }
