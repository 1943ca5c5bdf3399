.deepest { position: relative; container-type: inline-size; padding-inline: 0.25rem; }

.drop {
  color: var(--lamp);
  font-size: min(33cqi, max(15.5dvh, 5rem));
  font-weight: 800;
  letter-spacing: -0.04em;
  line-height: 1;
  white-space: nowrap;
}

.drop.long { font-size: min(26cqi, max(15.5dvh, 5rem)); }
.drop span { font-size: 0.28em; letter-spacing: 0; }
.working { color: var(--dim); }

svg { position: absolute; top: 0; right: 0.25rem; width: auto; max-width: 19cqi; height: 85%; }
line { stroke-width: 3; stroke-linecap: round; }
.knots { opacity: 0.35; }
