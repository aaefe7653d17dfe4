.score {
  width: min(100% - 2rem, 76rem);
  margin: 0 auto;
  padding: 0.6rem 1rem 0.3rem;
  border-radius: 0.4rem;
  background: radial-gradient(120% 160% at 50% 100%, #f9efda, #e3d0ac);
  box-shadow: 0 0.6rem 2rem #0008;
  color: var(--ink);

  select {
    width: 19.5rem;
    border-color: #2b1d1640;
    background-color: #fff9ec;
    font: 1.15rem var(--serif);
    text-overflow: ellipsis;
  }
}

.tools {
  display: flex;
  flex-wrap: wrap;
  align-items: center;
  gap: 0.4rem 0.5rem;
}

.key-picker {
  display: flex;
  align-items: center;
  margin-right: auto;

  output {
    min-width: 7rem;
    font-size: 0.85rem;
    text-align: center;
  }
}

.melody {
  display: flex;
  margin: 0.3rem 0 0;
  padding: 0.3rem 0.3rem 0.1rem;
  overflow-x: auto;
  list-style: none;
  scroll-behavior: smooth;
  scrollbar-width: thin;
  scrollbar-color: #2b1d1655 transparent;

  li {
    display: flex;
    flex: var(--width) 0 calc(var(--width) * 1px);
    flex-direction: column;
    justify-content: space-between;
    min-width: 0;
    max-width: calc(var(--width) * 1.6px);
    height: 5.3rem;
    margin: 0;
    padding: calc((1 - var(--height)) * 2.2rem) 3px 0 0;
  }
}

.bead {
  padding: 0 0.45rem;
  border: 1.5px dashed hsl(var(--hue) 50% 38%);
  border-radius: 1rem;
  background-color: hsl(var(--hue) 70% 74% / 0.25);
  line-height: 1.3rem;
  white-space: nowrap;
  transition: background-color 0.5s;

  small {
    font-size: 0.7rem;
    color: inherit;
  }

  &.two-digits { padding-inline: 0.25rem 0; word-spacing: -0.1rem; }

  &.tuned {
    border-style: solid;
    background-color: hsl(var(--hue) 70% 76%);
  }

  &.left-out {
    border: 1.5px dotted;
    color: #6d5c4d;
  }
}

.syllable {
  padding: 0 0.2rem 0 0.45rem;
  font: italic 1rem/1.5 var(--serif);
}

.trouble {
  display: flex;
  flex-wrap: wrap;
  align-items: center;
  gap: 0.3rem 0.8rem;
  padding: 0.35rem 0.3rem 0.15rem;
  border-top: 1px solid #2b1d1630;

  p {
    margin: 0;
    color: #8a2412;
  }
}

.score button:not(.ghost, .primary) {
  border: 1px solid #2b1d1640;
  background: #fff9ec;

  &:hover:enabled { background: #fff; }
}

/* Their words are long, and have to wrap on a phone. */
.trouble button,
.composer button {
  flex-basis: auto;
  max-width: 100%;
  white-space: normal;
}

.score .primary {
  min-width: 6rem;
  background: #7a1f2e;
  color: var(--cream);

  &:hover:enabled { background: #93283a; }
}

.melody .played {
  opacity: 0.45;
}

.melody [aria-current="step"] .bead {
  background-image: linear-gradient(90deg, #fffdf5 calc(var(--share) * 100%), transparent 0);
  box-shadow: 0 0 0 2px var(--ink);
}

.composer {
  background: var(--cream);

  h2 { font: italic 1.6rem var(--serif); }

  textarea {
    min-height: 5rem;
    max-height: 12rem;
    font-family: monospace;
  }
}

.notation {
  display: grid;
  grid-template-columns: max-content 1fr;
  gap: 0.2rem 1rem;
  font-size: 0.85rem;

  dt { font-family: monospace; font-weight: 700; color: #7a1f2e; }
  dd { margin: 0; }
}
