.ledger :global(table) { width: 100%; min-width: 0; font-size: 1rem; }
.ledger :global(:is(th, td)) { min-width: 0; padding: 0.5rem 0.25rem; background: none; }
.ledger :global(th), .ledger :global(th *) { font-size: 0.8125rem; white-space: normal; }
.ledger :global(td:last-child) { color: var(--lamp); font-weight: 700; }
.ledger > :global(div) { margin-inline: 0; padding-inline: 0; }
