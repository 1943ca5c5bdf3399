.way-out { display: flex; flex: none; gap: 0.25rem; overflow-x: auto; scroll-padding-inline: 40%; scrollbar-width: none; }

.way-out li {
  display: flex;
  flex: 1 0 auto;
  align-items: center;
  justify-content: center;
  gap: 0.15rem;
  min-width: 2.5rem;
  margin: 0;
  border-top: 3px solid var(--edge);
  color: var(--dim);
  font-size: 0.8125rem;
  font-weight: 700;
}

.way-out .counted { border-color: var(--dim); }
.way-out [aria-current] { border-color: var(--lamp); color: var(--lamp); }

/* This is as tall as a rope's row, so the numerals don't move when the rope is bagged. */
.no-rope {
  display: grid;
  place-items: center;
  min-height: var(--thumb);
  border: 1px dashed var(--edge);
  border-radius: var(--radius);
  color: var(--dim);
}
