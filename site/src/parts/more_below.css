.more-below {
  position: sticky;
  bottom: var(--pinned);
  display: flex;
  align-items: center;
  justify-content: center;
  gap: 0.125rem;
  height: 1.5rem;
  margin-bottom: calc(-1.5rem - var(--part-gap));
  padding-inline: 0.25rem;
  border: 1px solid var(--dim);
  border-bottom: 0;
  border-radius: 0.5rem 0.5rem 0 0;
  background: var(--rock);
  font-size: 0.875rem;
  font-weight: 700;
  pointer-events: none;
}

.last-part { position: relative; background: var(--ground); }
