.pour-row {
  display: flex;
  align-items: center;
  justify-content: space-between;
  width: 100%;
  padding: 0.2rem 0.25rem 0;
}

.pour {
  display: grid;
  place-items: center;
  width: 1.8rem;
  height: 1.8rem;
  border-radius: 0.35rem;
  background: #9bd6f71f;
  color: #c4e9ff;
  touch-action: none;

  &:hover { background: #9bd6f740; }
  &:active { background: #9bd6f766; }
}

.drops svg {
  width: 0.75rem;
  height: 0.75rem;
  margin-left: 0.1rem;
  vertical-align: -0.1rem;
}

#jug > svg {
  /* As it's lifted, it reaches over the buttons in the row above. */
  pointer-events: none;
  transition: opacity 0.25s, translate 0.25s;

  &.lifted {
    opacity: 0;
    translate: -1rem -2rem;
  }
}

.tipped-jug {
  animation: appear 0.2s;
}

.stream {
  fill: none;
  stroke: #c4e9ffcc;
  stroke-width: 3.5;
  stroke-linecap: round;
  stroke-dasharray: 18 6;
  animation: fall 0.12s linear infinite;

  &.rising {
    stroke-width: 5;
    stroke-dasharray: 0 12;
    animation: fall 0.25s linear infinite reverse;
  }
}

@keyframes appear {
  from { opacity: 0; }
}

@keyframes fall {
  to { stroke-dashoffset: -24; }
}
