.instrument {
  cursor: pointer;
  touch-action: none;

  /* Light and fingers reach over the neighbors, and mustn't take their presses. */
  * {
    pointer-events: none;
  }

  &:hover .rim {
    stroke: #fff;
    stroke-width: 2.4;
  }
}

.ringing {
  fill: none;
  stroke: hsl(var(--hue) 100% 84%);
}

.glow {
  fill: hsl(var(--hue) 100% 68% / 0.3);
  stroke: hsl(var(--hue) 100% 68% / 0.6);
  stroke-width: 10;
  filter: blur(11px);
}

.bright-rim {
  stroke: #fffaf0;
  stroke-width: 3;
}

:is(.waves, .ripples) ellipse {
  transform-box: fill-box;
  transform-origin: center;

  &:nth-child(2) { animation-delay: -0.8s; }
  &:nth-child(3) { animation-delay: -1.6s; }
}

.waves ellipse {
  animation: rise 2.4s ease-out infinite;
}

.ripples ellipse {
  stroke: #fff;
  animation: ripple 1.2s linear infinite;
}

@keyframes rise {
  to { transform: translateY(-80px) scale(2); opacity: 0; }
}

@keyframes ripple {
  to { transform: scale(0.15); opacity: 0.1; }
}

.ghostly {
  opacity: 0.7;
  filter: saturate(0) brightness(1.5);
}

.nail {
  fill: #f6d5c4;
}

.squeak {
  fill: none;
  stroke: #ff9d7a;
  stroke-width: 2;
  stroke-linejoin: round;
}

.finger-bowl {
  display: flex;
  align-items: center;
  gap: 0.7rem;
  padding: 0.4rem 0.6rem;
  border-radius: 0.7rem;
  font-size: 0.9rem;
  white-space: nowrap;

  svg { width: 4.6rem; height: auto; }
  &:hover { background: #ffffff12; }
  &.needed { box-shadow: 0 0 0 2px var(--gold), 0 0 1.5rem #f3c57266; }
}

.brass { fill: #b3813a; stroke: #f0cd8a; }
.brass.inside { fill: #6f4c1e; }
.pool { fill: #8ec4d8; }
.lemon { fill: #f4d84e; stroke: #fff7c9; }

.wetness {
  display: block;
  margin-top: 0.3rem;
  border-radius: 1rem;
  background: #0008;

  span {
    display: block;
    height: 0.35rem;
    border-radius: inherit;
    background: #9bd6f7;
  }
}

.advice {
  margin: 0;
  font: italic 1.3rem/1.2 var(--serif);
  text-align: center;
  text-wrap: balance;
}

.keys {
  justify-self: end;
  width: 10.5rem;
  margin: 0;
  font-size: 0.8rem;
  line-height: 1.8;
  color: var(--faded);
  text-align: right;

  /* With the letters, it needs more room to stay on two lines. */
  &:has(kbd:nth-of-type(4)) { width: 13rem; }
}

/* An arrow round the rim that's to be played next. */
.cue {
  fill: none;
  stroke: var(--gold);
  stroke-width: 2.2;
  stroke-linecap: round;
  stroke-linejoin: round;
  animation: appear 0.5s;
}

.advice.bravo {
  color: var(--gold);
  text-shadow: 0 0 1rem #f3c57299;
}

.table.toasting .instrument {
  transform-origin: 50% 90%;
  animation: toast 0.9s calc(0.6s + var(--place) * 70ms) ease-in-out;
}

@keyframes toast {
  50% { transform: translateY(-1.6rem) rotate(5deg); }
}
