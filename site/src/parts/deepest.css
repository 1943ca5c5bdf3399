.deepest { position: relative; container-type: inline-size; }

.drop {
  --size: min(33cqi, max(28dvh - 6rem, 4.5rem));

  color: var(--lamp);
  font-size: var(--size);
  font-weight: 800;
  letter-spacing: -0.04em;
  line-height: var(--size);
  white-space: nowrap;
}

.drop.long { font-size: min(26cqi, var(--size)); }
.drop span { font-size: 0.28em; letter-spacing: 0; line-height: 1; }
.working { color: var(--dim); }

svg { position: absolute; top: 0; right: 0.25rem; width: auto; max-width: 19cqi; height: 85%; }
line { stroke-width: 3; stroke-linecap: round; }
.knots { opacity: 0.35; }
