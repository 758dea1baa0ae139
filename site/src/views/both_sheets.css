/* The ridges are narrower than on a player's map, so that they pass clear of the squares' names. */
.sheet {
  --ridge-width: 42;
  position: relative;
  display: grid;
  grid-template: repeat(var(--width), minmax(0, 1fr)) / repeat(var(--width), minmax(0, 1fr));
  aspect-ratio: 1;
  overflow: hidden;
  border-radius: 10px;
  background: var(--paper);
  color: var(--ink);
  container-type: inline-size;
}

.cell {
  position: relative;
  display: grid;
  place-items: center;
  border: 0.5px solid #c3b99c;
}

.north, .south { color: var(--team-ink) }

b {
  z-index: 1;
  font-size: calc(44cqw / var(--width));
  line-height: 1;
}

small {
  position: absolute;
  z-index: 1;
  top: calc(2cqw / var(--width));
  left: calc(3cqw / var(--width));
  color: #655e4b;
  font-size: calc(17cqw / var(--width));
  line-height: 1.2;
}

.found { background: var(--lamp) }
.faded b { opacity: 0.16 }

/* Forced colors drop tints, but keep lines. */
@media (forced-colors: active) {
  .found { outline: 3px dashed CanvasText; outline-offset: -4px }
}
