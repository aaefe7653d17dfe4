/* There are --places, counting the jug. A few glasses stand in the middle, and don't grow. */
.table {
  --columns: max(10, var(--places));
  display: flex;
  flex-wrap: wrap;
  justify-content: center;
  width: min(100% - 1.5rem, var(--columns) * clamp(6.6rem, 30vh - 6.2rem, 10.4rem));
  margin: auto auto 0;
  padding-top: 1.5rem;
  isolation: isolate;
  user-select: none;
  -webkit-user-select: none;
  -webkit-tap-highlight-color: transparent;
}

.place {
  container-type: inline-size;
  position: relative;
  display: flex;
  flex-direction: column;
  align-items: center;
  width: calc(100% / var(--columns));

  > svg {
    width: 100%;
    overflow: visible;
  }
}

/* The tabletop hangs from the first place, so that its far edge is always just behind the feet. */
#glass-1::before {
  content: "";
  position: absolute;
  z-index: -1;
  inset: 0 -100vw auto;
  height: 200vh;
  margin-top: 166%;
  border-top: 1px solid #c98a4a66;
  background:
    repeating-linear-gradient(179.6deg, #0000 0 7px, #00000012 9px, #0000 12px 19px, #ffb36b07 21px, #0000 23px),
    linear-gradient(#5b321b, #3a1e12 6rem, var(--wood) 17rem);
  pointer-events: none;
}

.place-card {
  position: relative;
  display: grid;
  grid-template-columns: minmax(0, 1fr);
  justify-items: center;
  width: min(88%, 7.5rem);
  margin-top: 0.5rem;
  padding: 0.75rem 0 0.3rem;
  border: 1px solid #f6ecd91f;
  border-radius: 0.5rem;
  background: #140a06a6;
  line-height: 1.3;
  white-space: nowrap;
}

.place strong {
  font: 400 1.35rem/1.15 var(--serif);
}

.place small {
  font-size: 0.75rem;
  font-variant-numeric: tabular-nums;
  color: var(--faded);
}

/* A glass's number, in its own color. */
.seal {
  position: absolute;
  top: -0.7rem;
  width: 1.35rem;
  border-radius: 50%;
  background: hsl(var(--hue) 70% 74%);
  color: var(--ink);
  font: 700 0.8rem/1.35rem var(--font-sans);
  text-align: center;
}

/* The key for a glass whose number has none. */
.place-card kbd {
  position: absolute;
  top: -1.9rem;
  width: 1.15rem;
  min-width: 0;
  padding: 0;
  border: 0;
  background: var(--cream);
  color: var(--ink);
  font: 700 0.72rem/1.1rem var(--font-sans);
  text-align: center;
}

.move {
  --inset: 3cqw;
  position: absolute;
  top: -0.75rem;
  display: grid;
  place-items: center;
  width: min(1.5rem, 30cqw);
  min-width: 0;
  height: 1.5rem;
  min-height: 0;
  border-radius: 0.35rem;
  background: #2c180f;
  color: var(--faded);

  &.to-left { left: var(--inset); }
  &.to-right { right: var(--inset); }
  &[aria-disabled="false"]:hover { background: #5b321b; color: var(--cream); }
  &[aria-disabled="true"] { opacity: 0.3; }
}

.tally {
  display: grid;
  margin: 1.2rem 0 0;
  font-size: 0.85rem;
  line-height: 1.35;
  text-align: center;

  strong {
    font-size: 1.7rem;
    color: #b5e4ff;
  }
}

.place .task {
  &.to-do { color: var(--gold); }
  &.tuned { color: #a9efb9; }
}
