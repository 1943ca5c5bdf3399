.rope-tag { display: inline-flex; align-items: center; gap: 0.6rem; font-weight: 700; text-align: start; }

i {
  flex: none;
  width: 0.55rem;
  height: 1.5em;
  border-radius: 0.3rem;
  background-image: repeating-linear-gradient(140deg, #0000 0 4px, #0007 4px 6px);
}
