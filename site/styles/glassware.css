/* Each glass takes its color from --hue. */
.gradients {
  position: absolute;
  width: 0;
  height: 0;
}

.jug {
  --hue: 200;
  --saturation: 20%;
}

.crystal {
  fill: hsl(var(--hue) var(--saturation, 75%) 58% / 0.17);
  stroke: hsl(var(--hue) var(--saturation, 70%) 82% / 0.6);
  stroke-linejoin: round;

  &.solid {
    fill: hsl(var(--hue) var(--saturation, 65%) 68% / 0.45);
  }
}

.rim {
  fill: hsl(var(--hue) 60% 80% / 0.06);
  stroke: hsl(var(--hue) var(--saturation, 80%) 86%);
  stroke-width: 1.6;
}

.glint {
  fill: none;
  stroke: #fff8ec8c;
  stroke-width: 3;
  stroke-linecap: round;

  &.faint {
    stroke: #ffdca84d;
    stroke-width: 2;
  }
}

.surface {
  fill: #c4e9ff59;
  stroke: #e2f5ffb3;
  stroke-width: 0.8;
}

.shadow {
  fill: #0007;
  filter: blur(4px);
}

.caustic {
  fill: hsl(var(--hue) 90% 65% / 0.5);
  filter: blur(4px);
}

.fill-line {
  color: #ffd479;
  fill: none;
  stroke: currentColor;
  filter: drop-shadow(0 1px 1px #000a);

  ellipse {
    opacity: 0.55;
    stroke-dasharray: 2 4;
  }

  path {
    stroke-width: 2.2;
    stroke-dasharray: 7 4;
  }

  text {
    fill: currentColor;
    stroke: #1c1512cc;
    stroke-width: 3;
    stroke-linejoin: round;
    paint-order: stroke;
    font: 700 13px var(--font-sans);
    text-anchor: middle;
  }

  &.tuned {
    color: #c4ffd0;

    path { stroke-dasharray: none; }
  }
}
