svg {
  position: absolute;
  inset: 0;
  width: 100%;
  height: 100%;
  pointer-events: none;
}

.slope { --clue: var(--north-ink) }
.ridge { --clue: var(--south-ink) }
.broken { --clue: var(--wrong) }

circle {
  fill: var(--clue);
  stroke: var(--paper);
  stroke-width: 3;
}

polyline {
  fill: none;
  stroke-linecap: round;
  stroke-linejoin: round;
}

.slope polyline {
  stroke: white;
  stroke-width: 3.6;
}

/* A bend is square, so that it reaches out to its total. */
.ridge polyline {
  stroke-linejoin: miter;
  stroke: color-mix(in srgb, var(--clue) 55%, orange);
  stroke-width: var(--ridge-width, 62);
  opacity: 0.27;
}

text {
  fill: white;
  font: 700 19px var(--font-sans);
  text-anchor: middle;
  dominant-baseline: central;
}

.compact { font-size: 17px }
