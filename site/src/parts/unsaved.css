.unsaved {
  display: flex;
  align-items: center;
  justify-content: center;
  gap: 0.375rem;
  border: 2px solid var(--alarm);
  border-radius: 0.5rem;
  background: #3a0f0a;
  color: var(--alarm);
  font-size: min(4.6vw, 1.0625rem);
  font-weight: 700;
  line-height: clamp(1.125rem, 8dvh - 1.75rem, 2rem);
}
