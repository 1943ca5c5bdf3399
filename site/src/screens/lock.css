.locked {
  inset: 0;
  width: 100%;
  max-width: none;
  height: 100%;
  max-height: none;
  margin: 0;
  padding: 0;
  border: 0;
  border-radius: 0;
  background: #000;
  color: var(--chalk);
}

.contents {
  display: flex;
  flex-direction: column;
  justify-content: space-between;
  gap: 1rem;
  width: min(100%, 30rem);
  min-height: 100%;
  margin-inline: auto;
  padding: var(--top-bar) 0.75rem;
}

li { margin: 0; color: var(--dim); }
b { display: block; color: var(--chalk); font-size: min(16vw, 4.25rem); font-weight: 800; line-height: 1; }
