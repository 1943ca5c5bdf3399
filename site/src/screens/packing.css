.packed { display: grid; grid-template-columns: repeat(auto-fill, minmax(10rem, 1fr)); gap: 0.5rem; outline: none; }

.packed li {
  display: flex;
  align-items: center;
  justify-content: space-between;
  padding-left: 0.75rem;
  border: 1px solid var(--edge);
  border-radius: var(--radius);
}

.packed :global(button) { min-height: 3rem; border: 0; background: none; color: var(--dim); }

/* The allowance takes more than its half if it needs to, so that none of its words is broken. */
.rope-settings { grid-template-columns: minmax(0, 1fr) minmax(min-content, 1fr); }
.rope-settings > :global(button.setting) { overflow-wrap: normal; }
.rope-settings :global(b) { white-space: nowrap; }

.colours { display: grid; grid-template-columns: repeat(4, 1fr); gap: 0.375rem; }
.colours :global(button) { min-height: 2.75rem; padding: 0; font-size: 0.9375rem; }
.colours :global([aria-pressed="true"]) { border: 3px solid currentColor; }

.screen { --pinned: calc(var(--thumb) + 1rem + 1px); --part-gap: 0.75rem; --ground: #000; gap: var(--part-gap); }

/* This is a bar of its own, so that it isn't taken for part of whatever passes beneath it. */
.pinned {
  position: sticky;
  bottom: 0;
  margin: auto -0.75rem 0;
  padding: 0.5rem 0.75rem;
  border-top: 1px solid var(--dim);
  background: var(--rock);
}

/* The bar's own buttons are always in sight, so giving one the focus needn't scroll the page. */
.pinned > :global(button) { scroll-margin-bottom: -5rem; }
.pinned > :global(button.primary) { flex-grow: 1.6; }

/* This is no wider than the sketch, so it covers none of the words beside that. */
.screen > :global(.more-below) { align-self: start; font-size: min(3.5vw, 0.875rem); }
