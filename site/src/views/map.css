.map {
  display: grid;
  grid-template: ". letters" 1.7rem "numbers field" auto / 1.7rem minmax(0, 1fr);
  padding: 0.15rem 1rem 1rem 0.15rem;
  border-radius: 14px;
  background: var(--paper);
  color: var(--ink);
  box-shadow: 0 0 0 3px var(--team), 0 1.2rem 3rem rgb(0 0 0 / 0.45);
  user-select: none;
}

.letters, .numbers {
  display: grid;
  place-items: center;
  color: #655e4b;
  font-weight: 700;
}

.letters { grid-area: letters; grid-template-columns: repeat(var(--width), 1fr) }
.numbers { grid-area: numbers }

.field {
  grid-area: field;
  position: relative;
  display: grid;
  grid-template: repeat(var(--width), minmax(0, 1fr)) / repeat(var(--width), minmax(0, 1fr));
  aspect-ratio: 1;
  outline: 1.5px solid #8d8468;
  container-type: inline-size;
}

/* A square makes no layer of its own, so its digits can lie above the ridges that cross it. */
.square {
  --unit: calc(1cqw / var(--width));
  position: relative;
  display: grid;
  place-items: center;
  width: 100%;
  height: 100%;
  min-height: 0;
  padding: 0;
  border: 0.5px solid #c3b99c;
  border-radius: 0;
  outline: none;
  background: var(--tint, transparent);
  color: inherit;
  cursor: pointer;
  transform: none;
  scale: none;
  touch-action: manipulation;
}

.square:hover { background: color-mix(in srgb, var(--tint, var(--paper)) 92%, black) }
.square > span { z-index: 1 }

[data-band="1"] { --tint: #b7d3a4 }
[data-band="2"] { --tint: #d6e0ac }
[data-band="3"] { --tint: #eadfab }
[data-band="4"] { --tint: #dfc7a6 }
[data-band="5"] { --tint: #d3c8c8 }
[data-band="6"] { --tint: #ffffff }

.selected { box-shadow: inset 0 0 0 4px var(--ink) }

.hinted { --tint: var(--lamp) }

/* Forced colors drop shadows and tints, but keep lines. */
@media (forced-colors: active) {
  /* Otherwise the square under the pointer gets the selection's color too. */
  .square { border-color: CanvasText }

  .selected {
    outline: 4px solid Highlight;
    outline-offset: -5px;
  }

  .hinted::after {
    content: "";
    position: absolute;
    inset: 6px;
    border: calc(4.5 * var(--unit)) dashed CanvasText;
  }
}

.height {
  font: 600 calc(46 * var(--unit)) / 1 var(--font-sans);
}

.wrong .height {
  color: var(--wrong);
  text-decoration: underline wavy;
  text-decoration-thickness: 0.05em;
  text-underline-offset: 0.12em;
}

.pencil {
  display: flex;
  flex-wrap: wrap;
  justify-content: center;
  gap: 0 calc(5 * var(--unit));
  width: calc(58 * var(--unit));
  color: #434c5b;
  font: italic 600 calc(23 * var(--unit)) / 1.15 var(--font-sans);
}

/* In the middle square of a ridge, the marks move away from its total. */
[data-total="below"] { translate: 0 calc(-14 * var(--unit)) }
[data-total="right"] { translate: calc(-12 * var(--unit)) 0 }

.ruled-out {
  opacity: 0.4;
  text-decoration: line-through;
}

.source {
  position: absolute;
  top: calc(7 * var(--unit));
  left: calc(7 * var(--unit));
  display: flex;
  color: var(--team-ink);
  font-size: calc(20 * var(--unit));
}

.tent { color: var(--ink) }
