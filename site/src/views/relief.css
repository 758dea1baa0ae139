.relief {
  display: block;
  width: 100%;
  height: auto;
  overflow: visible;
}

/* Each facet is outlined in its own color, which hides the seams between them at any size. */
polygon {
  stroke-width: 0.7;
  stroke-linejoin: round;
  vector-effect: non-scaling-stroke;
}
