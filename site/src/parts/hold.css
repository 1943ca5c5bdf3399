.hold { position: relative; overflow: hidden; touch-action: none; }

.hold::before {
  content: "";
  position: absolute;
  inset: 0;
  background: #ffb54755;
  scale: 0 1;
  transform-origin: left;
}

.holding::before { scale: 1 1; transition: scale var(--hold-time) linear; }
