.diagram { position: relative }

svg {
  position: absolute;
  inset: 0;
  width: 100%;
  height: 100%;
}

.face {
  fill: var(--team);
  opacity: 0.12;
}

line, .rope { vector-effect: non-scaling-stroke }

line {
  stroke: var(--line);
  stroke-dasharray: 3 5;
}

.rope {
  fill: none;
  stroke: var(--team);
  stroke-width: 2.2;
  transition: opacity 0.2s;
}

.rope.faded { opacity: 0.08; stroke-width: 1.2 }
.overview .rope.faded { opacity: 0.25 }

.pitch {
  position: absolute;
  left: 0.3rem;
  translate: 0 -50%;
  color: var(--soft-text);
  font-size: 0.7rem;
}

.knot {
  position: absolute;
  height: 28px;
  min-height: 0;
  padding: 0 0.7rem;
  border-radius: 14px;
  translate: -50% -50%;
  white-space: nowrap;
}

.knot.team.faded {
  background: color-mix(in srgb, var(--team) 20%, var(--night));
  color: var(--soft-text);
}

.knot.top {
  height: 32px;
  background: white;
  color: var(--night);
  font-weight: 600;
}

.team[aria-pressed="true"] { box-shadow: 0 0 0 2px var(--night), 0 0 0 4px white }
