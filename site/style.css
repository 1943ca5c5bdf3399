@import "stet/look";

@palette { color: #ffb547; gray: warm }

/* The page is always black, which spares both the battery and eyes that are used to the dark. */
:root {
  --lamp: #ffb547;
  --chalk: #ece6da;
  --dim: #a39c8f;
  --rock: #191714;
  --edge: #38332c;
  --alarm: #ff8a7a;
  --font-size: 1rem;
  --radius: 14px;
  --thumb: 3.5rem;
  --top-bar: clamp(3.25rem, 8.5dvh, 4.25rem);

  color-scheme: dark;
  /* A thumb that slips downward mustn't reload the page. */
  overscroll-behavior: none;
  /* This keeps a focused control clear of the bar that's pinned to the bottom. */
  scroll-padding-bottom: 5rem;
}

:root, body { background: #000; color: var(--chalk); }
:root:has(:modal) { overflow: hidden; }
body { font-variant-numeric: tabular-nums; }
h1, h2, h3, p, ul, ol { margin: 0; }
ul, ol { padding: 0; list-style: none; }
small { color: var(--dim); font-size: 0.8125rem; font-weight: 400; }

@media (max-height: 44rem) {
  :root { --thumb: 3rem; }
}

.frame {
  display: flex;
  flex-direction: column;
  max-width: 30rem;
  min-height: 100dvh;
  margin-inline: auto;
  padding-inline: 0.75rem;
}

.screen { display: flex; flex: 1; flex-direction: column; gap: 1rem; }
.sections { display: flex; flex-direction: column; gap: 1.75rem; padding-block: 0.5rem; }
.group { display: flex; flex-direction: column; gap: 0.5rem; }
.across { display: grid; grid-auto-columns: minmax(0, 1fr); grid-auto-flow: column; gap: 0.5rem; }
.hint { color: var(--dim); }

.caption {
  color: var(--dim);
  font-size: 0.75rem;
  font-weight: 700;
  letter-spacing: 0.1em;
  text-transform: uppercase;
}

button {
  height: auto;
  min-height: var(--thumb);
  padding: 0.25rem 0.875rem;
  border: 1px solid var(--edge);
  border-radius: var(--radius);
  background: var(--rock);
  box-shadow: none;
  color: var(--chalk);
  font-size: 1.0625rem;
  font-weight: 700;
  line-height: 1.15;
  white-space: normal;
  /* Two quick taps are two taps, and neither a zoom nor a selection. */
  touch-action: manipulation;
  user-select: none;
  -webkit-user-select: none;
  -webkit-tap-highlight-color: transparent;
}

button:active:enabled { border-color: var(--lamp); }
button:disabled { opacity: 0.4; }
button.primary { border-color: var(--lamp); background: #2c1e08; color: var(--lamp); }
.across > button:not(.setting) { padding-inline: 0.25rem; }
button.two-lines { flex-direction: column; gap: 0.1rem; }

input, textarea {
  min-height: var(--thumb);
  border-radius: var(--radius);
  background: #000;
  font-size: 1.125rem;
}

/* A button that shows a value, and opens the keypad to change it. */
button.setting { justify-content: space-between; font-weight: 400; overflow-wrap: anywhere; text-align: start; }
button.setting b { flex: none; font-size: 1.375rem; }

/* What a typed number would do. It keeps its height, so that the keys stay put under the thumb. */
.outcome { min-height: 2lh; color: var(--dim); text-align: center; }
.alarm { color: var(--alarm); }

button.numeral { flex-direction: column; gap: 0.1rem; padding: 0.6rem 0; }
button.numeral b { font-size: 2.75rem; font-weight: 800; line-height: 1; }
button.numeral .caption { letter-spacing: 0.04em; }

/* The three counts on a pitch, which take up whatever height the phone has to spare. */
.tallies { flex: 1; max-height: 20rem; }
.tally { display: flex; flex-direction: column; gap: 0.375rem; }
.tally button { min-height: 3rem; padding-inline: 0; font-size: min(4.6vw, 1.0625rem); }
.tally .numeral { flex: 1; padding-block: 0.35rem; }
.tally .numeral:disabled { background: none; opacity: 1; }
.tally .numeral b { font-size: clamp(2.5rem, 18dvh - 4rem, min(16vw, 4.5rem)); }
.does { color: var(--lamp); font-size: 0.875rem; }
:disabled .does { color: var(--dim); }

/* A numeral glows as it changes, which shows that the tap was taken. */
@keyframes glow { from { color: var(--lamp); } }
.tally b { animation: glow 0.6s ease-in; }

.actions { display: flex; flex: none; gap: 0.5rem; }
.actions > button { flex: 1; padding-inline: 0.25rem; font-size: min(4.4vw, 1.0625rem); }

button.rope { justify-content: space-between; font-size: 1.25rem; }
button.rope small { font-size: 0.9375rem; text-align: end; }
.rope-row { display: flex; gap: 0.375rem; }
.rope-row > button { flex: none; min-width: var(--thumb); }
.rope-row > .rope { flex: 1; min-width: 0; }
.actions > .minor { flex: 0 0 4.75rem; color: var(--dim); font-size: 0.875rem; }

/* A toast sits above the summary's buttons, and not on them. */
.toasts { --toasts-inset: auto 1rem 13rem auto; }
.toasts button { min-height: 2rem; border: 0; }
