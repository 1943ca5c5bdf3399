.topo { --sketch: min(27vw, 7.5rem); border-top: 2px solid var(--dim); }

li {
  position: relative;
  display: flex;
  align-items: center;
  gap: 0.5rem;
  margin: 0;
  padding-left: calc(var(--sketch) + 0.5rem);
  break-inside: avoid;
}

.hanging { display: grid; flex: 1; align-self: start; gap: 0.2rem; padding-block: 0.75rem; overflow-wrap: anywhere; }
h3 { color: var(--lamp); font-size: 1.125rem; }
.hanging p { display: flex; text-wrap: balance; }
.note { color: var(--dim); font-style: italic; white-space: pre-line; }

svg { position: absolute; top: 0; left: 0; width: var(--sketch); height: 100%; overflow: visible; }
svg * { fill: none; stroke-linecap: round; stroke-linejoin: round; vector-effect: non-scaling-stroke; }
.mirrored { scale: -1 1; }
.air { fill: var(--rock); }
.wall { stroke: #6b6357; stroke-width: 2; }
.line { stroke-width: 3; }
.knot { stroke: var(--chalk); stroke-width: 2; }
.bolt { stroke: var(--chalk); stroke-width: 9; }
