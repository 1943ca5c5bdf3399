.readiness { margin-block: -0.125rem; color: var(--alarm); font-size: 0.875rem; font-weight: 700; line-height: 1; }
.ready { color: var(--dim); font-weight: 400; }
