.keypad {
  display: grid;
  gap: 0.5rem;
}

.heights, .tools {
  display: grid;
  grid-auto-flow: column;
  grid-auto-columns: minmax(0, 1fr);
  gap: 0.5rem;
}

button {
  padding-inline: 0.25rem;
  touch-action: manipulation;
}

.heights button {
  height: 2.9rem;
  font-size: 1.4rem;
  font-weight: 600;
}

.penciling .heights button {
  color: var(--team);
  font-size: 1rem;
  font-style: italic;
}

[aria-pressed="true"] {
  background: var(--team);
  color: var(--night);
}
