.way-out { display: grid; grid-template-columns: repeat(auto-fit, minmax(2.5rem, 1fr)); gap: 0.25rem; }

.way-out li {
  display: flex;
  align-items: center;
  justify-content: center;
  gap: 0.15rem;
  margin: 0;
  border-top: 3px solid var(--edge);
  color: var(--dim);
  font-size: 0.8125rem;
  font-weight: 700;
}

.way-out .counted { border-color: var(--dim); }
.way-out [aria-current] { border-color: var(--lamp); color: var(--lamp); }

/* This is as tall as a rope's row, so the numerals don't move when the rope is bagged. */
.no-rope {
  display: grid;
  place-items: center;
  min-height: var(--thumb);
  border: 1px dashed var(--edge);
  border-radius: var(--radius);
  color: var(--dim);
}
